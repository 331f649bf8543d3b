// Compares whole runs with a model of the spec, which calls none of the program's code. Its few
// values often collide.
import server/scenarios { CommandResult, read_file, remove_file, run_command, write_file }
import ../helpers { csv_headings, mailbox_of, message_with }
import ../main { printed_qualifiers, printed_rows, with_season }

table Sender | address: Str                          | is_rostered: Bool {
  ann        | "Ann <ANN@example.org>"               | true
  kim        | "kim@example.org"                     | true
  eve        | "\"ann@example.org\" <eve@evil.test>" | false
}

// The sanctioned days are in the calendar's order.
table Meet   | cells: Str        | is_sanctioned: Bool {
  open       | "Open,2027-05-01" | true
  cup        | "Cup,2027-06-12"  | true
  last_years | "Open,2026-05-01" | false
}

fn Meet.title(self) -> Text { @cells.cut(',').0 }

fn Meet.day(self) -> Text { @cells.last_bytes(10) }

table Reading | cell: Str | is_legal: Bool {
  headwind    | "-2.5"    | true
  limit       | "+2.0"    | true
  over        | "+2.1"    | false
  missing     | ""        | false
}

table Status | cell: Str    | stops_mark: Bool {
  blank      | ""           | false
  through    | "Q"          | false
  third      | "3"          | false
  lane       | " dq TR17.3" | true
}

// The marks go from best to worst, and the third is the standard. The events are in the list's
// order.
table Discipline | title: Str  | needs_wind: Bool | marks: Str {
  sprint         | "100m"      | true             | "9.99 11.79 11.80 11.81"
  race           | "800m"      | false            | "1:59.99 2:07.99 2:08.00 2:08.01"
  jump           | "long jump" | true             | "10.00 6.11 6.10 6.09"
}

fn Discipline.mark(self, rank: Rank) -> Text { @marks.words().list()[rank] }

// The ids are in the order of their text, which isn't that of their values.
table Athlete | id: Str | is_number: Bool {
  bo          | "10"    | true
  cy          | "9"     | true
  di          | "A01"   | false
}

type Zeros = Int where 0 <= it <= 2
type Rank = Int where 0 <= it <= 3

// One result, in a message of its own.
data Sent {
  sender: Sender,
  meet: Meet,
  has_other_name: Bool,
  athlete: Athlete,
  zeros: Zeros,
  discipline: Discipline,
  rank: Rank,
  reading: Reading,
  status: Status,
}

type Batch = List<Sent> where it.size <= 12

fn Sent.counts(self) -> Bool {
  @sender.is_rostered
    and @meet.is_sanctioned
    and (@reading.is_legal or not @discipline.needs_wind)
    and not @status.stops_mark
}

fn Sent.meet_name(self) -> Text {
  if @has_other_name { "Club" } else { @meet.title() }
}

fn Sent.id(self) -> Text {
  "0".repeat(if @athlete.is_number { @zeros } else { 0 }) + @athlete.id
}

fn Sent.mail(self) -> Text {
  result = "{@discipline.title},{@discipline.mark(@rank)},{@reading.cell},{@status.cell}"
  row = "{@meet_name()},{@meet.day()},{@id()},{@athlete.name},W,{result}"
  mailbox_of([message_with(@sender.address, [("a.csv", "{csv_headings.trim()},status\n{row}\n")])])
}

// Both meets have the same other name, each on its own day, or else there's no such column.
fn write_calendar(gives_names: Bool) {
  with_names = "meet,date,also\n{Meet.open.cells},club\n{Meet.cup.cells},CLUB\n"
  write_file("s/calendar.csv", if gives_names { with_names } else { helpers.calendar })
}

// Leaves out what was sent under a name that the calendar doesn't give.
fn known(all_sent: [Sent], gives_names: Bool) -> List<Sent> {
  all_sent.filter(sent => gives_names or not sent.has_other_name)
}

fn model_qualifiers(all_sent: [Sent]) -> List<Text> {
  var lines = List<Text>()
  for discipline in Discipline.all {
    for athlete in Athlete.all {
      own = all_sent.filter(
        sent => sent.counts() and sent.discipline == discipline and sent.athlete == athlete
      )
      if own.map(sent => sent.rank).min() is some(best) and best <= 2 {
        lines.push("{discipline.title} {discipline.mark(best)} {athlete.name}")
      }
    }
  }

  lines.sorted()
}

// Returns the rows of `bests`, in order, with single spaces. `min_by` picks the first of a tie.
fn model_bests(all_sent: [Sent]) -> List<Text> {
  var bests = List<Sent>()
  for discipline in Discipline.all {
    for athlete in Athlete.all {
      own = all_sent.filter(
        sent => sent.counts() and sent.discipline == discipline and sent.athlete == athlete
      )
      if own.min_by(sent => (sent.rank, Int(sent.meet))) is some(best) { bests.push(best) }
    }
  }

  bests.sort_by(best => (Int(best.discipline), best.rank, Int(best.meet), Int(best.athlete)))
  bests.map(best => {
    Sent { discipline, athlete, .. } = best
    wind = if discipline.needs_wind { " {best.reading.cell}" } else { "" }
    status: Text = if best.rank <= 2 { "yes" } else { "no, needs {discipline.mark(2)}" }
    who_and_where = "{athlete.name} {best.id()} {best.meet.cells.replace(",", " ")}"
    "W {discipline.title} {discipline.mark(best.rank)}{wind} {who_and_where} {status}"
  })
}

// The model's rulings. Each names an athlete, a meet or both, and may narrow that down.
type Subject = athlete(Athlete) | meet(Meet) | both(Athlete, Meet) | other_name
type Narrowing = nothing | category(is_womens: Bool) | event(Discipline) | mark(Discipline, Rank)

data Order { subject: Subject, narrowing: Narrowing, from: Meet?, to: Meet? }

fn Order.options(self) -> Text {
  var options: Text = match @subject {
    :athlete(athlete) => "--athlete {athlete.id}"
    :meet(meet) => "--meet {meet.title()}"
    :both(athlete, meet) => "--athlete {athlete.id} --meet {meet.title()}"
    :other_name => "--meet Club"
  }

  options.add(match @narrowing {
    :nothing => ""
    :category(is_womens) => " --category {if is_womens { "w" } else { "m" }}"
    :event(discipline) => " --event '{discipline.title}'"
    :mark(discipline, rank) => " --event '{discipline.title}' --mark {discipline.mark(rank)}"
  })

  if @from is some(first) { options.add(" --from {first.day()}") }
  if @to is some(last) { options.add(" --to {last.day()}") }
  options
}

fn Order.covers(self, sent: Sent, gives_names: Bool) -> Bool {
  is_subject = match @subject {
    :athlete(athlete) => sent.athlete == athlete
    :meet(meet) => sent.meet.title() == meet.title()
    :both(athlete, meet) => sent.athlete == athlete and sent.meet.title() == meet.title()
    :other_name => gives_names
  }

  is_within = match @narrowing {
    :nothing => true
    :category(is_womens) => is_womens
    :event(discipline) => sent.discipline == discipline
    :mark(discipline, rank) => sent.discipline == discipline and sent.rank == rank
  }

  days = [(@from else sent.meet).day(), sent.meet.day(), (@to else sent.meet).day()]
  is_subject and is_within and days.is_sorted()
}

// A cancelled ruling is forgotten, apart from its number.
data Model {
  sent: List<Sent> = [],
  in_force: Map<Int, Order> = Map(),
  last_number: Int = 0,
  gives_names: Bool,
}

fn Model.is_struck(self, sent: Sent) -> Bool {
  @in_force.any((_, order) => order.covers(sent, @gives_names))
}

fn Model.unstruck(self) -> List<Sent> {
  known(@sent, @gives_names).filter(sent => not @is_struck(sent))
}

// Returns each qualifier's event and name.
fn Model.entrants(self) -> Set<(Discipline, Athlete)> {
  qualifying = @unstruck().filter(sent => sent.counts() and sent.rank <= 2)
  Set.of(qualifying.map(sent => (sent.discipline, sent.athlete)))
}

// Returns a warning for each ruling whose meet has no day on the calendar within the ruling's
// dates.
fn Model.lost_meets(self) -> List<Text> {
  var lines = List<Text>()
  for number, order in @in_force {
    name: Text = match order.subject {
      :athlete(_) => continue
      :meet(meet) | :both(_, meet) => meet.title()
      :other_name => "Club"
    }

    is_given = Meet.all.any(meet => {
      meet.is_sanctioned
        and (name == meet.title() or (name == "Club" and @gives_names))
        and [(order.from else meet).day(), meet.day(), (order.to else meet).day()].is_sorted()
    })

    if not is_given {
      lines.push("warning: ruling {number} names {name}, which isn't on the calendar")
    }
  }

  lines.sorted()
}

fn printed_lost_meets(outcome: CommandResult) -> List<Text> {
  outcome.stderr.lines().filter(line => line.contains(" names ")).map(line => copy line).sorted()
}

type Number = Int where 0 <= it <= 4
type Step = update(Batch) | strike(Order) | restore(Number) | delete_results | change_calendar
type Steps = List<Step> where it.size <= 8

// Runs a step's command, and does the same to the model. Returns none if there's no list to check.
fn Model.take_step(edit self, step: Step) -> CommandResult? {
  match step {
    :update(batch) => {
      named = known(batch, @gives_names)
      @sent.extend(named)
      write_file("in", batch.map(sent => sent.mail()).join(""))
      outcome = run_command("update s in")
      struck = named.count(sent => sent.counts() and @is_struck(sent))
      expect outcome.stderr.count("struck by ruling") == struck
      expect outcome.stderr.count("set aside: ")
        == struck + batch.size - named.count(sent => sent.counts())
      return outcome
    }
    :strike(order) => {
      outcome = run_command("strike s --reason slip {order.options()}")
      if order.from is some(first) and order.to is some(last) and first.day() > last.day() {
        expect outcome.exit_code == 2
        return none
      }

      @last_number += 1
      @in_force[@last_number] = order
      expect outcome.stderr.starts_with("made ruling {@last_number},")
      return outcome
    }
    :restore(number) => {
      outcome = run_command("restore s {number}")
      if @in_force.swap_remove(number) is not none { return outcome }
      expect outcome.exit_code == 2
    }
    :delete_results => {
      if read_file("s/results.json") is not none { remove_file("s/results.json") }
      @sent.clear()
    }
    :change_calendar => {
      @gives_names = not @gives_names
      write_calendar(@gives_names)
    }
  }

  none
}

test "two updates match a simple model" (first: Batch, second: Batch, gives_names: Bool)
    with scenarios {
  with_season(() => {
    write_calendar(gives_names)
    var all_sent = List<Sent>()
    for batch in [first, second] {
      named = known(batch, gives_names)
      all_sent.extend(named)
      write_file("in", batch.map(sent => sent.mail()).join(""))
      outcome = run_command("update s in")
      expect outcome.exit_code == 0
      expect printed_qualifiers(outcome.stdout) == model_qualifiers(all_sent)
      expect outcome.stderr.count("set aside: ") == batch.size - named.count(sent => sent.counts())
      expect printed_rows(run_command("bests s").stdout) == model_bests(all_sent)
    }
  })
}

test "any mix of mail and rulings matches a simple model" (
  start: Batch,
  steps: Steps,
  gives_names: Bool,
) with scenarios {
  // Most of what's drawn wouldn't count, which would leave little to strike.
  good = start.map(sent => Sent { ..sent, sender: :ann, reading: :limit, status: :blank })
  with_season(() => {
    write_calendar(gives_names)
    var model = Model { gives_names }
    for step in [Step.update(good)] + steps {
      before = model.entrants()
      if model.take_step(step) is some(outcome) {
        expect outcome.exit_code == 0
        expect printed_qualifiers(outcome.stdout) == model_qualifiers(model.unstruck())
        expect printed_lost_meets(outcome) == model.lost_meets()
        if step is not :update(_) {
          after = model.entrants()
          expect outcome.stderr.count("no longer qualified") == before.difference(after).size
          expect outcome.stderr.count("now qualified") == after.difference(before).size
        }
      }

      bests = run_command("bests s")
      expect printed_rows(bests.stdout) == model_bests(model.unstruck())
      expect printed_lost_meets(bests) == model.lost_meets()
    }
  })
}

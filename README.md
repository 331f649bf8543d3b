# Athletics qualifier tracker

Reads the results that meet directors attach to their mail, keeps each athlete's best counted mark
in each event, and lists who has met the championship standards. Whatever doesn't count is reported
and set aside.

## Running it

Build it with `stet build`, which writes tmp/main. Then try the season in example/:

    $ tmp/main update example example/saved.mbox
    set aside: example/saved.mbox, message 1 (Riverside), open.csv, line 5: Ed Novak, long jump 7.95: the wind was +2.1, which is over +2.0
    set aside: example/saved.mbox, message 2 (Hilltop), june.csv, line 3: Di Moss, 100m 11.79: there's no wind reading
    set aside: example/saved.mbox, message 2 (Hilltop), june.csv, line 4: Bo Li, 100m 11.60: Club Night on 2027-06-09 isn't on the calendar
    set aside: example/saved.mbox, message 3 (Di's time): pat@home.example isn't on the roster
    read 3 messages: 5 results counted (5 new), 4 set aside
    Category  Event         Mark  Wind  Athlete   ID   Meet            Date
    M         800m       1:52.34        Al Reyes  201  Riverside Open  2027-05-01
    M         long jump     7.81  +1.4  Ed Novak  202  Riverside Open  2027-05-01
    W         100m         11.72  +2.0  Bo Li     101  Riverside Open  2027-05-01

| Command | What it does |
|-|-|
| `update SEASON MAIL...` | Adds the results in these mbox files to SEASON/results.json, and lists the qualifiers. Reading the same mail twice is harmless. |
| `list SEASON` | Lists the qualifiers. |
| `bests SEASON` | Lists every athlete's best marks, qualified or not. |

The list goes to standard output, and the reports to standard error. The exit code is 0 even if
something was set aside. It's 2 for a wrong command or a file that can't be used, and 3 if the list
couldn't be written.

## The files

SEASON is a folder with three CSV files in UTF-8. Directors attach a fourth kind, named `*.csv` or
sent as text/csv. Each begins with its headings, in any order, and other columns are ignored.

| File | Columns |
|-|-|
| roster.csv | `address` |
| calendar.csv | `meet`, `date`, with a row for each day of a meet |
| standards.csv | `category`, `event`, `standard` |
| a director's results | `meet`, `date`, `athlete_id`, `athlete`, `category`, `event`, `mark`, and `wind` if it's needed |

- A date is written 2027-05-01, a mark 7.81 or 1:52.34, and a wind reading +1.2 or -0.4.
- A category is any label, such as W or U20 M. An athlete's id is their federation number.
- An event is a race of any length (100m, 110mH, 3000m steeplechase, 5000m walk, mile), or one of the
  eight field events, by name or as HJ, PV, LJ, TJ, SP, DT, HT or JT.
- The wind affects races of up to 200m, the long jump and the triple jump.

## What's proved, and what's tested

These are proved, for the results and the season as they've been read from their files:

- A mark that's read is written back character for character, and every mark reads back.
- A mark counts exactly when its sender is on the roster, its meet and day are on the calendar and,
  in a wind-affected event, it has a reading of at most +2.0.
- An athlete's best for a category and event is a counted mark of theirs, and none of their other
  counted marks there beats it.
- Adding results loses none of the earlier ones, and never makes a best mark worse.
- The qualifiers are exactly the athletes with a counted mark that equals or betters the standard,
  each once for a category and event, with their best.

The rest is only tested: finding a message's sender and files, reading the CSV files (wind readings,
event names and the matching of names included), passing each row on or reporting it, printing the
list, and saving. The tests compare whole runs with a simple model, kill an update at each of its
file operations, run two at once, and put 200,000 results through the built program, which takes
about a second and 300 MB.

A sender is known only by the From line, which can be forged. NOTES.md has that and the other open
questions.

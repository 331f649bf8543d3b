# Notes

## Open questions
- **Is a From line enough?** The sender is whoever the From field names, and that can be forged.
  No signature is checked, so the federation's mail server has to turn forged mail away.
- **How is a wrong result withdrawn?** Adding results never makes a best mark worse, so a director's
  correction to a worse mark changes nothing. For now, take the wrong mail out of the saved mail,
  delete results.json, and update from all of the season's mail.
- **Do indoor marks count?** They have no wind reading, and the spec says that a missing reading
  doesn't count. So indoor sprints and horizontal jumps are set aside.
- **May any director report any meet?** The spec doesn't tie a director to a meet, so they may.
- **What if a director leaves the roster, or a meet the calendar?** "Never count" is taken at its
  word: their saved marks stop counting until they're put back. So keep a retired director on the
  roster until the season ends.

## Rules that must always hold
1. A mark that's read and written back is the same mark, character for character.
2. In a wind-affected event, a mark counts only with a reading of at most +2.0 m/s.
3. A mark from an unrostered sender or an unsanctioned meet never counts.
4. Adding results never makes an athlete's best counted mark worse.
5. An athlete is listed exactly when a counted mark of theirs meets the standard, and with their best.
6. Nothing is dropped in silence: whatever doesn't count is reported, with the reason.
7. A run that fails or is interrupted loses no saved result.

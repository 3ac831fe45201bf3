# Reviews

## 2027-01-09, of commit 35ed94d

Two bugs. In both, the page takes one unit or channel for two, and a mayday's rules then miss it.
In each case below practice is cleared first, and the incidents are live Structure fires.

### Bugs, worst first

**1. A name that's pasted with a no-break space is another channel or unit, though it looks the
same.** Text that's copied from a web page or a document often has one. Below, `␣` is U+00A0.

- *Input:* start Oak on TAC 1 with ENGINE 1 and L1. Start Elm with E7, and paste `TAC␣1` as its
  channel. At 10:00 declare a mayday for ENGINE 1 at Oak.
  - *Right:* Elm's Elapsed time is under Held. README.md says that a space tells names apart only
    between two numbers, and that the queue has no notice on a mayday's channel.
  - *Seen:* both cards say TAC 1, but only Oak's notice is held. Elm's is in the queue, in a second
    action that's also headed TAC 1, to be read over the rescue.
- *Input:* start Oak as above. Start Elm on TAC 2, and paste `ENGINE␣1` as its unit. Declare a mayday
  for ENGINE 1 at Oak, and join Elm into Oak.
  - *Right:* Move crew says "Nobody is left to move.", since it must never tell a unit that's in
    trouble at its incident to change channel. The roll call lists ENGINE 1 once.
  - *Seen:* "ENGINE 1: you are now part of Oak. Switch to TAC 1." The Mayday roll call is "Waiting
    for ENGINE 1, L1, ENGINE 1".
- Channels and units split in the same way at a no-break hyphen (U+2011), an en dash or a trailing
  zero-width space. Steps split too: upgrading Oak to an imported procedure with the utility call
  `Gas␣company` gives it two Gas company calls, where it should add nothing.

**2. Two tabs can give one unit two spellings, and Move crew then names it while it's in trouble.**

- *Input:* in one tab open New incident, and fill in Elm, TAC 2 and the unit `E-1`, followed by a
  comma. Before starting it, start Oak on TAC 1 with E1 and L1 in a second tab. Now start Elm. Declare
  a mayday for E1 at Oak, and join Elm into Oak.
- *Right:* README.md says that E-1 is E1. So the crew is E1 and L1, and nobody is left to move.
- *Seen:* "E-1: you are now part of Oak. Switch to TAC 1.", and the Mayday roll call is "Waiting for
  E1, L1, E-1". Adding E5 to that crew then asks whether to release E-1, which nobody had asked for.

### For the owner to decide

The page does each of these as README.md allows. Each was tried, and could hurt someone.

1. **A trapped crew that's left on its old channel isn't protected there.** Join Elm (TAC 2, with E7)
   into Oak (TAC 1), and declare for E7 before it's moved. Emergency traffic and the Mayday roll call
   go out only on TAC 1, and another incident's notice on TAC 2 isn't held. If Move crew is Done
   meanwhile, nothing prompts you to move E7 after the clearing. Should the mayday cover TAC 2 too?
2. **Move crew can still name a trapped unit.** After a mayday for *Unknown*, it tells the whole crew
   to switch. And if E1 is in trouble at Oak and is listed at Elm too, joining Elm into Pine says "E1:
   you are now part of Pine. Switch to TAC 3." Elm can also release E1 with no question.
3. **Ending an incident doesn't mention a call that's waiting after No answer.** Press it on Gas
   company, and End says only "Its prompts will stop." The gas company was never reached.
4. **A mayday can be cleared without hearing from a crew** that was joined in after its roll call
   closed.
5. **Renaming an incident can put back its old channel.** Open Edit in one tab, move the incident to
   TAC 3 in another, and save a new name in the first. It's on TAC 1 again, with no warning.
6. **Undo removes a live incident that was just started, with no question.** After a reload, neither
   Redo nor the log has it.
7. **One damaged incident loses everything.** With an answer in the saved text from a unit that isn't
   on the crew, the page starts over without the other incidents or the center's own procedures. It
   took an edit by hand to get there.
8. **Setting the computer's clock back hides calls.** Two minutes back at 20:00, an unanswered roll
   call leaves the queue, and End no longer refuses.
9. **A safety check of your own that's titled "Move crew of #5" stops the real one,** so a join of #5
   leaves its crew on the old channel.

### What was tried, and held

All of it was on the built page, in Chromium.

- About 3,300 random steps on live incidents, compared after each with a separate model of the rules:
  starts, waits, Done, No answer, Call now, answers, crews, upgrades, joins, maydays, ends, Undo, Redo
  and reloads. The calls, deadlines, tries, ranks, holds and Move crew's words always agreed.
- Double clicks and double taps, half-typed units, bad minutes, and names with markup, brackets, emoji
  and Hebrew. Files that were cut short, empty, deeply nested, or had a repeated key or a bad interval.
- Killing the browser just after a No answer and a mayday, which both came back. Full storage, which
  the page warns of.
- Eight incidents of 40 steps and 12 units, each a day old. With 320 calls due, a tick took 0.6 s.

Not tried: the chime, and other browsers.

## 2027-01-09, a second review, of commit abe2092

Three more bugs, of which only the first is likely to matter at a live fire. The code hasn't changed
since the review above, so its two bugs are still open. In each case below practice is cleared first,
and the incidents are live Structure fires on TAC 1 unless it says otherwise.

### Bugs, worst first

**1. After a join, a trapped unit is ticked on the roll call, which closes without hearing from it.**

- *Input:* start Oak with E1 and L1. Start Elm with E1 and E7, 20 minutes since it began, and tick E1
  on its Roll call. A minute later declare a mayday for E1 at Oak, and join Elm into Oak. Tick L1 and
  E7 on the Mayday roll call.
- *Right:* Roll call is still waiting for E1. By settled rule 4, a unit that has answered one report's
  roll call has to answer again if the other's is waiting for it, and Oak's Mayday roll call is. E1's
  only answer is from before its mayday.
- *Seen:* Roll call shows E1 ticked, and says "Every unit has answered." It closes, and the log has
  "Roll call closed, with E1, L1, E7" in the middle of E1's mayday. The Mayday roll call does go on
  waiting for E1, so the two disagree on the same screen.
- If the join comes before the declaration, or Oak's own Roll call is due too, both rightly wait for E1.

**2. A crash of the browser winds back the practice clock, but not what was done by it.**

- *Input:* start a practice incident with E1 and L1, press Pause, and wait ten seconds. Press *Skip to
  next call* four times, which reaches 10:00. Press Done on Water supply, and declare a mayday for E1.
  Kill the browser with SIGKILL within 20 seconds, and open the page again.
- *Right:* the drill is at 10:00 with its four calls due, as it is after closing the browser normally.
  Emergency traffic is due at once after a declaration.
- *Seen:* the Done, the log and the mayday are all there, but the drill is back at its start, with no
  warning. Under the mayday's banner nothing is due, and Emergency traffic and the Mayday roll call are
  coming up in 10:00. A kill after 70 seconds lost nothing.

**3. Two units are taken for one if their numbers aren't in ASCII digits.** Few centers will meet this.

- *Input:* start Oak with `E１-１２`, in full-width digits, 20 minutes since it began. Add `E１１-２`.
- *Right:* there are two units, as with E1-12 and E11-2. README.md says that a hyphen between two
  numbers tells names apart.
- *Seen:* the second unit vanishes with no message, and the roll call closes without it. Arabic-Indic
  digits lose the second unit too.

### For the owner to decide

README.md rules out none of these. Each was tried, and could hurt someone.

1. **One Backspace too many releases a unit.** At Oak, with E1 and L1, type E5 under its units, press
   Backspace three times, type E6 and press Enter. The crew is now E1 and "L1E6". L1 is released with
   no question, and later roll calls leave it out.
2. **Correcting a unit's name takes it out of Move crew.** Join Elm (TAC 2, with E7) into Oak, and
   correct E7 to E17. The call says "Nobody is left to move.", though that crew is still on TAC 2.
3. **A mayday for *Unknown* doesn't show beside a named one.** Declare for E1 and for Unknown, and the
   banner and Emergency traffic name only E1. In the other order, "unit unknown" disappears. Nothing
   but the log says that a second crew may be in trouble.
4. **A yes to End can end more than was asked about.** Leave "End #4 Oak?" open while another tab
   joins Elm into Oak. The question doesn't change, and a yes ends Elm's fire too.
5. **An import can change which procedure New incident offers first.** After importing a new Structure
   fire, the form opens on Second alarm, which has no Water supply check.
6. **Units that are separated only by spaces are one unit.** `E2 L2 BC2` takes one tick on a roll call.

### What was tried, and held

All of it was on the built page, in Chromium.

- The chime, by the notes that it starts: as a call comes due, for a mayday in another tab, after a
  frozen tab wakes, and after Back. Over nine minutes in a hidden tab, a due call rang up to 38 s late,
  which README.md allows, and two reminders were once 2 minutes apart.
- Saves and exports made by four earlier builds, which all opened unchanged. An old build that was left
  open in a tab didn't overwrite a newer tab's mayday or tries.
- The log at 1,000 entries: its figures, filter, sorting and CSV, and shrinking while it's on screen.
- The step form with 14 odd intervals and with borrowed steps. 26 odd files, with a byte-order mark,
  other encodings or wrong types. 150 procedures of 30 steps were imported in under a second, and came
  back the same from an export.
- Keys held down, keys behind a dialog, double clicks on lists that reorder, and a mayday on screens
  as small as 320 by 568.

Not tried: other browsers, a screen reader, and listening to the chime.

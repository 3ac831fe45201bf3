# Reviews

## 2027-01-09, of commit 35ed94d

Two bugs. In both, the page takes one unit or channel for two, and a mayday's rules then miss it.
In each case below practice is cleared first, and the incidents are live Structure fires.

### Bugs, worst first

**1. A name that's pasted with a no-break space is another channel or unit, though it looks the
same.** Text that's copied from a web page or a document often has one. Below, `␣` is U+00A0.

- *Input:* start Oak on TAC 1 with ENGINE 1 and L1. Start Elm with E7, and paste `TAC␣1` as its
  channel. At 10:00 declare a mayday for ENGINE 1 at Oak.
  - *Right:* Elm's Elapsed time is under Held. README.md says that a space tells names apart only
    between two numbers, and that the queue has no notice on a mayday's channel.
  - *Seen:* both cards say TAC 1, but only Oak's notice is held. Elm's is in the queue, in a second
    action that's also headed TAC 1, to be read over the rescue.
- *Input:* start Oak as above. Start Elm on TAC 2, and paste `ENGINE␣1` as its unit. Declare a mayday
  for ENGINE 1 at Oak, and join Elm into Oak.
  - *Right:* Move crew says "Nobody is left to move.", since it must never tell a unit that's in
    trouble at its incident to change channel. The roll call lists ENGINE 1 once.
  - *Seen:* "ENGINE 1: you are now part of Oak. Switch to TAC 1." The Mayday roll call is "Waiting
    for ENGINE 1, L1, ENGINE 1".
- Channels and units split in the same way at a no-break hyphen (U+2011), an en dash or a trailing
  zero-width space. Steps split too: upgrading Oak to an imported procedure with the utility call
  `Gas␣company` gives it two Gas company calls, where it should add nothing.

**2. Two tabs can give one unit two spellings, and Move crew then names it while it's in trouble.**

- *Input:* in one tab open New incident, and fill in Elm, TAC 2 and the unit `E-1`, followed by a
  comma. Before starting it, start Oak on TAC 1 with E1 and L1 in a second tab. Now start Elm. Declare
  a mayday for E1 at Oak, and join Elm into Oak.
- *Right:* README.md says that E-1 is E1. So the crew is E1 and L1, and nobody is left to move.
- *Seen:* "E-1: you are now part of Oak. Switch to TAC 1.", and the Mayday roll call is "Waiting for
  E1, L1, E-1". Adding E5 to that crew then asks whether to release E-1, which nobody had asked for.

### For the owner to decide

The page does each of these as README.md allows. Each was tried, and could hurt someone.

1. **A trapped crew that's left on its old channel isn't protected there.** Join Elm (TAC 2, with E7)
   into Oak (TAC 1), and declare for E7 before it's moved. Emergency traffic and the Mayday roll call
   go out only on TAC 1, and another incident's notice on TAC 2 isn't held. If Move crew is Done
   meanwhile, nothing prompts you to move E7 after the clearing. Should the mayday cover TAC 2 too?
2. **Move crew can still name a trapped unit.** After a mayday for *Unknown*, it tells the whole crew
   to switch. And if E1 is in trouble at Oak and is listed at Elm too, joining Elm into Pine says "E1:
   you are now part of Pine. Switch to TAC 3." Elm can also release E1 with no question.
3. **Ending an incident doesn't mention a call that's waiting after No answer.** Press it on Gas
   company, and End says only "Its prompts will stop." The gas company was never reached.
4. **A mayday can be cleared without hearing from a crew** that was joined in after its roll call
   closed.
5. **Renaming an incident can put back its old channel.** Open Edit in one tab, move the incident to
   TAC 3 in another, and save a new name in the first. It's on TAC 1 again, with no warning.
6. **Undo removes a live incident that was just started, with no question.** After a reload, neither
   Redo nor the log has it.
7. **One damaged incident loses everything.** With an answer in the saved text from a unit that isn't
   on the crew, the page starts over without the other incidents or the center's own procedures. It
   took an edit by hand to get there.
8. **Setting the computer's clock back hides calls.** Two minutes back at 20:00, an unanswered roll
   call leaves the queue, and End no longer refuses.
9. **A safety check of your own that's titled "Move crew of #5" stops the real one,** so a join of #5
   leaves its crew on the old channel.

### What was tried, and held

All of it was on the built page, in Chromium.

- About 3,300 random steps on live incidents, compared after each with a separate model of the rules:
  starts, waits, Done, No answer, Call now, answers, crews, upgrades, joins, maydays, ends, Undo, Redo
  and reloads. The calls, deadlines, tries, ranks, holds and Move crew's words always agreed.
- Double clicks and double taps, half-typed units, bad minutes, and names with markup, brackets, emoji
  and Hebrew. Files that were cut short, empty, deeply nested, or had a repeated key or a bad interval.
- Killing the browser just after a No answer and a mayday, which both came back. Full storage, which
  the page warns of.
- Eight incidents of 40 steps and 12 units, each a day old. With 320 calls due, a tick took 0.6 s.

Not tried: the chime, and other browsers.

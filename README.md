# Ten Mark

While fire crews work, their dispatcher owes them time notices, roll calls and calls to utilities.
Ten Mark merges those calls, for every open incident, into one next action, and adjusts them as
incidents grow or combine.

It's a web page with no server, written in Stet, and keeps everything in the browser. The procedures
that come with it are made-up examples, and it's no replacement for a center's own dispatch system.

## Running it

    stet run --watch    # serves the page, and needs Node 22.15 or later
    stet release        # writes the site to site/dist

The page has three screens. The **Board** has the calls to make, and a card for each incident with
its crew and its next half hour. **Procedures** is where you enter your center's steps, and export
them for another console. The **Log** lists what was done and how late, and downloads as CSV. Undo
takes back a slip, and `?` lists the keys.

### An example

Two callers report the same fire. Begin from a first visit, which opens on a paused practice shift.
These incidents are live, so more calls will come due if you take over five minutes.

1. **Clear the desk.** Press *Clear practice*. The Board says "No open incidents".
2. **Start Oak.** Press *New incident*, and keep the procedure Structure fire. Enter the name `Oak`,
   the channel `TAC 1`, the units `E1, L1`, and `20` minutes since it began. Press *Start the
   clock*. The card "#4 Oak" appears, and the Board says "6 due". *Next action* has three calls on
   TAC 1: Water supply, Roll call and Elapsed time.
3. **Start Elm** in the same way, on `TAC 2` with `E7`, `12` minutes since it began. It's "#5 Elm",
   and the Board says "11 due". *Next action* now has only Oak's Water supply and Roll call, since
   Elm's safety check goes ahead of Oak's time notice.
4. **Make the next call.** Read out "Oak Command, do you have water?", and press *Done* beside it.
   Roll call is left, and says "Waiting for E1, L1". Its *Close* can't be pressed yet.
5. **Close the roll call.** Press *E1* and *L1* as each answers, and it says "Every unit has
   answered." Press *Close*. The Board says "9 due", and Elm's calls on TAC 2 are next.
6. **Join Elm into Oak.** Press *Join* on Elm's card, which compares the two, and then *Join
   incidents*. Only Oak is left, with its own clock and E1, L1 and E7. The next action is "Move crew
   of #5" on TAC 2, which says "E7: you are now part of Oak. Switch to TAC 1." Press *Done*. Water
   supply is next, on TAC 1, since Elm's was never made.
7. **Upgrade Oak.** Press *Upgrade* on its card. It offers Second alarm, and says "Adds 4 steps":
   Rescue team, Air check, Station cover and Fire marshal. Press *Upgrade incident*. The card says
   "Structure fire + Second alarm", and the next action is Water supply, Rescue team and Elapsed
   time.

site/src/example.tests plays this example.

## The words used here

- A **procedure** is a list of **steps**. A step is a roll call, a safety check, a time notice, a
  utility call or a courtesy call, and is made once or repeats.
- A step's **marks** are its regular times, such as 10:00, 20:00 and 30:00 into an incident.
- A **call** is a step that an incident owes. It goes out by phone or on a radio channel.
- A **check** is a roll call or a safety check. A roll call is **open** while it's due.
- The **queue** has the calls to make now. An **action** is those that are made in one go.
- An incident's **mode** is live or practice, and its **crew** is the units that are assigned to it.
- A **join** makes one incident of two **reports** of the same fire, one of which is **kept**.
- A **unit in trouble** is one that a mayday names.
- An **order** is a change that you make to the incidents, such as Done, a tick or a join. Undo and
  Redo aren't orders.

## The rules

A rule that's marked **[Always]** must always hold, whatever else is changed.

### Incidents and their clocks

1. A new incident owes its procedure's steps, timed from its start. Any step that's added after its
   first time is due at once. Only a join moves the start, and nothing changes the mode.
2. An order is timed by its incident's clock and leaves other incidents alone. One that's refused
   changes nothing.
3. Live incidents follow the computer's clock, even with the page closed. Practice has a clock of
   its own, which you can pause, speed up or skip ahead.
4. *Edit* corrects an incident's name or channel, and adds no call.
5. An incident can't end while an open roll call is waiting for a unit. It can end once that's
   answered, even if it isn't closed and the next one's time has passed.
6. Ending takes a confirmation. That says how many calls are still due, held ones included, and then
   how many more are waiting after *No answer*.
7. Clearing practice asks nothing. It removes the practice incidents and their log entries, even
   with a roll call unanswered or a mayday under way, and leaves live ones alone.

### Deadlines

8. A call is owed until it's made, its incident is ended or practice is cleared. A mayday's own
   calls also go when it's cleared. Only *No answer* puts a call off.
9. **[Always]** A late call never pushes back the ones after it. The next is due at the step's first
   mark after the call, so one that's very late stands for the marks that it missed. A roll call
   counts as made at its first answer.
10. *Call now*, in a card's list of steps, makes a step due at once, even one that's done. A step
    that repeats keeps its marks, and a once-only notice, utility call or courtesy call is used up.
11. **[Always]** Making a check early never cancels the one at its own time, which is the deadline
    that it would have had without *Call now*. It's due again then, or at its next mark if it
    repeats and that's sooner, and everyone answers afresh. A once-only check is done when it's made
    at or after its own time. After a join, that time needn't be one of its marks.

### The queue

12. The queue has each due call once, unless it's held. Calls that aren't due are under *Coming up*,
    soonest first, with the live ones ahead of practice.
13. Every live call goes before every practice one, so that a drill never delays a real fire. Within
    a mode, Emergency traffic is first, then Move crew, then a mayday's other two calls. Checks come
    next, then notices and utility calls, and then courtesy calls. **[Always]** A check outranks a
    courtesy call of its mode.
14. Each action is led by the most overdue call of the highest rank that's left. It takes with it
    the calls of its mode on its radio channel, except any that would get ahead of a higher rank
    elsewhere. Phone calls are never grouped.
15. When a call comes due and pushes others down, a Done, a No answer or a tick on any of them
    doesn't count for half a second, and the page says so. The keys wait as long whenever the top
    call changes.
16. With sound on, a call chimes as it enters the queue, and a reminder follows each minute while a
    live one waits there. Sound is off after each reload until you turn it on.

### Roll calls and crews

17. **[Always]** A roll call closes only when it's open and every unit now assigned has answered. A
    unit that arrives or comes back has to answer, and one unit's answer never counts for another.
18. A roll call goes on waiting for a unit until that's heard or released. Releasing a unit that an
    open roll call is waiting for takes a confirmation.
19. **[Always]** Typing in a card's units field never releases a unit. Only the unit's own × does,
    which Tab reaches too. To correct a name, add the right one and release the wrong one.

### No answer

20. *No answer* is beside Done on each notice, utility call and courtesy call in the queue.
    **[Always]** It can't be used on a check, Move crew or a mayday's call.
21. **[Always]** *No answer* never finishes a call, which is due again within 3 minutes. It returns
    in just 3 minutes, or at its next mark if it repeats and that's sooner. So a press at 19:00, on
    a notice that's due every 10 minutes, brings it back at 20:00. Its lateness counts from its
    return, and *Call now* works on it meanwhile.
22. Each press adds a try, with no limit. The call shows "Tried once", then "Tried 2 times" and so
    on, but only in the queue. Done resets the count, and a join keeps the higher one.

### Upgrades and joins

23. An upgrade adds just the steps that the incident lacks, and never tightens one that it has. Its
    preview warns, once for each step, if the new procedure repeats that more often, or starts it
    sooner and it isn't done.
24. **[Always]** A join keeps the earlier start and the sooner of each deadline, and drops none. So
    a call that only one report has made is still owed, since it may have been about the wrong
    address.
25. A join has both crews, and the kept report's name and channel. A step that both have takes the
    sooner first time and the shorter interval, and the kept report's wording and channel or phone.
    Practice can't be joined to live.
26. A join brings forward a check that only the later report has, unless it's done. It gets the
    sooner of its own deadline and its first time counted from the earlier start, or now if that has
    passed. That holds whichever report is kept, and for a repeating check that has been made
    before, but not for a mayday's calls. Any other step that only one report has keeps its
    deadline.
27. **[Always]** After a join, an answer to one report never counts for a unit that any open roll
    call of the other was waiting for. That goes for the Mayday roll call too, either way round.
    Other answers stay, and a join adds none.

### Move crew

28. If the report that isn't kept has a crew on another channel, the join adds a *Move crew* call on
    that channel. It sends them to whichever channel the incident is on when the call is made.
29. It names those of that crew who are assigned now, but **[Always]** never a unit that's in
    trouble at any incident of its mode. It names that unit again once the mayday is cleared.
30. If that leaves nobody, it says "Nobody is left to move.", and stays until it's Done. Otherwise,
    while its own incident's mayday names no unit, it ends "Any unit in trouble: stay on this
    channel."
31. Once it's Done it doesn't come back by itself. *Call now* brings it back, for all whom it would
    name by then.

### Maydays

32. To declare one, press *Mayday* on the card, and pick the unit or *Unknown*. Until it's cleared,
    a banner on every screen shows the incident, its mode, the units in trouble and the mayday's
    clock.
33. Each declaration takes back every answer at its incident, and makes *Emergency traffic* and the
    *Mayday roll call* due at once, if they aren't already. Emergency traffic names each unit in
    trouble once, in the order declared. *Mayday time* has a mark every 5 minutes from the first
    declaration, and neither another declaration nor a join moves those marks or the mayday's clock.
34. These three calls go on the incident's channel. They're among its steps, on its timeline and in
    its previews, and *Call now* works on them. A procedure's step with one of their titles is a
    separate, ordinary call.
35. A tick on the Mayday roll call, or taking one back, does the same on the incident's other open
    roll calls. No other tick counts on a second roll call.
36. While a mayday lasts, its incident can't be ended or joined into another, though another report
    can be joined into it. A unit in trouble can't be released from it, but can be from another
    incident that lists it.
37. **[Always]** Undo, Redo and clearing practice aside, a mayday ends only by being cleared, after
    its roll call has closed on answers given since the latest declaration. If *Call now* opens that
    roll call again it has to close again, but a unit that's assigned or joined in doesn't open it.
38. *Clear mayday* is in the banner, and takes a confirmation. A later mayday starts afresh.

### Held calls

39. **[Always]** While a mayday lasts, the queue has no notice, utility call or courtesy call of its
    mode on its channel. Just those are held, at any incident, even if it's the step and not the
    incident that names the channel. Phone calls never are.
40. **[Always]** Holding never drops a call or moves its deadline. Once it's due, a held call is
    listed under *Held* with its lateness. It can't be finished or put off, doesn't chime, and isn't
    in the Board's number. It returns as soon as no mayday holds its channel, even if that's through
    *Edit*.

### Names

41. Steps are the same if they have the same kind and title, case aside. Units and channels are
    written in capitals, and a space or a hyphen tells them apart only between two numbers. So E-11
    is E11, and E1-1 is another unit.
42. In all three, every kind of space counts as a plain space, and every hyphen or dash as a plain
    hyphen. Zero-width characters count as nothing, and the soft hyphen is one of those. The name of
    an incident or a procedure keeps its dashes.
43. A name takes the spelling that's known when the change is made, even if it was typed before
    another tab gave it one. So do the practice shift's names, and the channels in an imported file.
    A procedure keeps its titles as entered, and its steps take the open incidents' when it's used.

### Procedures

44. No two procedures have the same name, case aside, and no edit or import gives one the same step
    twice. A change that's refused changes nothing.
45. Editing a procedure doesn't change an open incident.
46. Importing replaces the procedures of the same name. A file that has a key the page doesn't know,
    at any depth, is refused whole, and the first such key is named.

### The log, saving and Undo

47. The log has every order but clearing practice. A finished call has its lateness, a declaration
    its unit, and a mayday's clearing how long it lasted. *No answer* is logged as in "Gas company:
    no answer", and isn't counted as a call made.
48. The log keeps 1,000 entries, and drops a live one only if none is practice.
49. Every change is saved, and survives a reload. What earlier versions saved still opens. If two
    tabs edit the same step, or the same incident's name and channel, the last to save wins.
50. Undo goes back 50 changes, until a reload or a change in another tab. It doesn't wind back a
    clock.
51. Undo and Redo ask first if they'd remove a live mayday or one of its units in trouble, or stop a
    live roll call from waiting for a unit that hasn't been heard. Otherwise they ask nothing.

## What's proved, and what's only tested

`stet prove` proves what's listed here for every input. The proofs compare names exactly. They cover
what the page works out, and not what it draws, says or saves, or that it never crashes or hangs.
Those about orders don't cover Undo and Redo, which put back an earlier state and so can drop a call
or a mayday.

- **Orders.** Each is refused just when the rules say so, and otherwise does only its own job (rules
  1, 2, 4, 5 and 36). Clearing practice leaves live incidents alone, and log entries marked live.
- **Deadlines.** No call is dropped, no late one pushes back another, and no early check cancels one
  (rules 8, 9 and 11).
- **The queue.** Every deadline has one prompt, and none is made up. Each has the right countdown,
  channel or phone, mode, count of tries, units and ticks. The calls are ranked and grouped as rules
  12 to 14 say, and a title alone never raises a procedure's step above the checks.
- **Roll calls.** One can close just when rule 17 allows. Its wait for a unit ends only when that's
  heard or released, or practice is cleared. A tick counts just where rule 35 says.
- **No answer.** Which calls it works on, when they return and how tries are counted are all proved
  (rules 20 to 22).
- **Upgrades and joins.** What each does to the steps, deadlines, crews and answers is proved, and
  so is finding the steps that the preview warns of (rules 23 to 27).
- **Move crew.** A join adds it on the crew's channel, unless a safety check has that very title.
  It's for just the units that rule 29 gives, and a mayday for *Unknown* leaves nobody out.
- **Maydays.** What a declaration does to the answers, deadlines and units in trouble is proved, and
  so is how a mayday ends (rules 33 and 37). Just the calls of rule 39 are held, and each keeps its
  deadline, can't be finished, and is listed as held once it's due.
- **The log and the procedures.** A full log drops practice first, and a finished call's entry has
  the right mode and lateness. No edit or import repeats a step, and a refused one changes nothing.

These are proved of every control, by Stet's experimental model of a page:

- An order is timed by a reading of the clock taken since the press. The practice shift is left out,
  since it's back-dated. No test checks this.
- Ending an incident or clearing a mayday takes a yes. So does releasing a unit, unless the page has
  just found that no roll call is waiting for it. Only a unit's own × sends the order to release it.
- Undo and Redo take a yes in the cases of rule 51.

The rest is only tested, including these:

- Seeing that two spellings are one unit, channel or step, and giving it one spelling.
- All that's drawn, such as which calls have a *No answer* button, the Board's number, and the
  counts in the confirmation to end an incident.
- The words of scripts and log entries, including whom Move crew names, to which channel, and when
  it tells any unit in trouble to stay.
- That each button and key sends the right order, with the right start for a new incident, and that
  a press on a call that has just moved isn't counted.
- That a unit's × finds whether a roll call is waiting for it, which question each control asks, and
  that Undo and Redo ask nothing in other cases.
- That each order is saved and reaches the log, and the mode of entries other than a finished
  call's.
- Which state Undo puts back, and that it never erases another tab's work.
- How fast the practice clock runs, and when the chime rings. Nothing checks its sound.
- That editing, exporting and importing procedures do what was asked, and refuse an unknown key.
- Reading what earlier versions saved. There a Move crew call is known by its words, and the
  deadline that *Call now* replaced is taken to be the step's first time.

## Known limits

**Maydays**

- A unit in trouble that's still on its old channel after a join isn't protected there, since the
  mayday's calls and its hold are only on the incident's channel.
- A mayday can be cleared without hearing from a unit that came after its roll call closed.
- A mayday for *Unknown* shows only in the log if the same incident also has a named one.
- A unit in trouble can be released with no question from another incident that lists it.

**Move crew**

- After a mayday for *Unknown*, it can name the very unit that needs help, and it adds no warning if
  that mayday is at another incident.
- If it's Done during a mayday, nothing prompts you afterward to move a unit that it left out.
- Correcting a unit's name takes that unit out of the call, though it's still on the old channel.
- After two joins, it can tell a crew to switch to the channel that it's on.
- A safety check of your own that's titled "Move crew of #5" stops the real one for a join of #5.

**Incidents and procedures**

- One unit can be on two live incidents with no warning.
- An open incident's start can't be corrected, and its steps can't be retimed or stopped.
- After a unit's ×, the focus is in the units field, so D types a unit and doesn't finish a call.
- Undo removes a live incident that was just started with no question, unless rule 51 applies, and
  after a reload neither Redo nor the log has it.
- Saving a new name in *Edit* puts back the old channel, with no warning, if another tab changed
  that while the form was open.
- A yes to *End* also ends a report that another tab joined in while the question was open.
- An import can change which procedure *New incident* offers first.

**Names**

- Units that are separated only by spaces, such as `E2 L2 BC2`, are taken for one.
- Letters that only look alike are different, such as a Latin E and a Cyrillic Е.
- Only 0 to 9 count as digits, so in full-width digits E1 is another unit, and E11-2 is taken for
  E1-12 and dropped with no message.
- Names that an earlier version saved stay as they are, so two spellings that are both there remain
  two.
- A saved procedure that has one step in two spellings prompts both, and until one is removed
  neither can be edited, and the procedure can't be copied or imported.

**Clocks, saving and the browser**

- Setting the computer's clock back hides the calls that had come due since, so an unanswered roll
  call can leave the queue and no longer stop *End*.
- A crash of the browser can wind back the practice clock, but not what was done by it.
- If one saved incident contradicts itself, as by having an answer from a unit that isn't on its
  crew, the page says so and starts over without any of your incidents, procedures or log.
- If the browser's storage is full, the page warns of it and goes on without saving.
- The page can only prompt while it's open, and a browser may slow a hidden tab's chime by a minute.
- A very long queue is slow, and with 320 calls due a tick was once measured at 0.6 seconds.
- Stet's pages are experimental, and this one has been tried only in Chromium, with no screen
  reader.

## The code

site/src/rules has the rules, with no state or views. Start at procedure.stet, and then read
incident.stet, queue.stet and desk.stet.

| For | Read |
|-|-|
| What each change to an incident does, and each order | outcomes.stet, orders.stet |
| The harms that no order may do, and their terms | harms.stet, terms.stet |
| Joins and Move crew | joining.stet, move_crew.stet |
| Maydays and held calls | mayday.stet, rescue.stet, holding.stet |
| When two names are one, and which spelling they get | names.stet, spellings.stet |
| What an Undo would lose | restoring.stet |

site/src/dispatch.stet holds the saved state, and site/src/views draws it. Tests are beside the files
that they test. Page tests that span several files are in site/src, by subject, and share
helpers.tests. A change has to pass this:

    stet prove --thorough && stet test --thorough --scripts

The page uses Stet's look, icons, dialogs, toasts, tabs, tooltips, shortcuts, comboboxes, menus,
data table, uploads and undo. It leaves out extra/sortable, since steps are ordered by their times
and the queue by its rules. A procedure's steps are a list and not a data table, since each is a
sentence beside a drawing, and held calls are a list like the rest of the queue. A card draws its own
chips beside an empty MultiSelect, since that widget's keys edit and remove the chips that it's given.

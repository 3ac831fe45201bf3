# Ten Mark

A fire dispatcher's prompt list. It merges the timed notices, roll calls and utility calls of every
open incident into one next action, and adjusts them as incidents grow or combine.

It's a web page with no server, written in Stet, and keeps everything in the browser. Stet's pages
are experimental, and this one has been tried only in Chromium. The procedures that come with it are
made-up examples, and it's no replacement for a center's own dispatch system.

    stet run --watch    # serves the page, and needs Node 22.15 or later
    stet release        # writes the site to site/dist

## Using it

The first visit opens on a paused practice shift, with a roll call under way.

- **Board.** Make the calls under *Next action*, and press Done, or tick off each unit and close the
  roll call. Each incident's card shows its next half hour and its crew, and can upgrade, join, edit
  or end it. *Call now*, in its list of steps, is for when Command asks early. *No answer* and
  *Mayday* have their own sections below.
- **A card's units field only adds units.** Only a unit's own × releases it, which Tab reaches too. To
  correct a name, add the right one and release the wrong one.
- **New incident** starts a live or practice incident from a procedure. Practice has its own clock,
  to pause, speed up or skip ahead. Live incidents follow the computer's, even with the page closed.
- **Procedures** is where you enter your center's steps, and export them for another console.
- **Log** lists what was done and how late, and downloads as CSV.

Undo takes back a slip, and `?` lists the keys. Sound is off after each reload until you turn it on.
The page can only prompt while it's open, and a browser may slow a hidden tab's chime by a minute.

## Rules that the owner has settled

1. **Live calls all go before practice,** so that a drill never delays a real fire. The ranks apply
   within each mode, and a live courtesy call goes ahead of a practice safety check.
2. **An upgrade only adds, and never tightens a step that the incident has.** Its preview warns, once
   for each step, if the new procedure repeats it more often, or starts it sooner and it isn't done.
3. **A call that's so late that the next has come round stands for both,** and the one after stays on
   its mark. A roll call only stands for the marks before its first answer.
4. **A call that one report has made and the other hasn't is still owed after a join,** since it may
   have been about the wrong address. Likewise a unit loses its answers to one report if any open
   roll call of the other is waiting for it, whatever its title. The Mayday roll call is no exception,
   either way round. Other answers stay.
5. **A roll call or a safety check that's made early is prompted again at its own time.** A roll call
   counts as made at its first answer, and everyone answers afresh. One that happens only once is
   done when it's made at or after that time. *Call now* uses up a once-only notice, utility call or
   courtesy call. A step that repeats keeps its marks.
6. **The *Move crew* call that a join adds outranks every other call of its mode but Emergency
   traffic,** and the most overdue of them goes first. It names those of that crew who are assigned
   now, except as rule 9 says. If that's nobody, it says that nobody is left to move, and stays until
   it's Done. Editing a channel adds no such call.
7. **A join brings forward a roll call or a safety check that only the later report has,** unless
   it's done. It gets the sooner of its own deadline and its first time counted from the earlier
   start, or now if that has passed. That holds whichever report is kept, and for a repeating step
   that the later report has made before. A mayday's calls keep their deadlines.
8. **An incident can end while a roll call is answered but not closed,** even if the next one's time
   has passed, unless it has a mayday. The confirmation says how many calls are still due, and then
   how many more are waiting after *No answer*.
9. ***Move crew* leaves out a unit that's in trouble at any incident of its mode,** as it does a
   released one. If the call is still open when the mayday is cleared, it names that unit again.
   **Once it's Done it doesn't come back,** so nothing prompts you to move a unit that it left out.
   While its own incident's mayday names no unit, it ends "Any unit in trouble: stay on this
   channel.", unless nobody is left to move.
10. **After *No answer*, a call that repeats returns at its next mark if that's sooner than 3
    minutes,** since a late notice never pushes back the ones after it. So *No answer* at 19:00, on a
    notice that's due every 10 minutes, brings it back at 20:00 and not at 22:00.

## No answer

- **The button** is beside Done on every notice, utility call and courtesy call in the queue. Roll
  calls, safety checks, *Move crew*, a mayday's calls and held calls don't have one.
- **Pressing it** takes the call out of the queue, and makes it due again 3 minutes later by its
  mode's clock, or at its next mark if it repeats and that's sooner. Meanwhile it's under *Coming
  up*, and *Call now* works on it. It chimes when it returns, and its lateness counts from then.
  There's no limit on how often it's pressed.
- **The count.** In the queue the call shows "Tried once", then "Tried 2 times" and so on. Done resets
  the count, and a join keeps the higher one.
- **The log** has each press, as "Gas company: no answer", and doesn't count it as a call made. Undo
  takes one back. The new deadline, the count and the log survive a reload.

These must always hold:

1. No answer never finishes a call. The call is still owed, and is due again within 3 minutes.
2. No answer can't be used on a roll call, a safety check, *Move crew* or a mayday's call.

## Maydays

- **Declaring.** Press *Mayday* on the incident's card, and pick the unit in trouble, or *Unknown*.
  Until it's cleared, a banner on every screen shows the incident, its mode, the units in trouble and
  the mayday's own clock. Declaring takes back every answer to the incident's open roll calls.
- **Its calls** go on the incident's channel, by its mode's clock. *Emergency traffic* names the units
  in the order declared, and is due at once. So is the *Mayday roll call*, of every assigned unit.
  *Mayday time* is every 5 minutes from the declaration, however late the last was. A procedure's
  step with one of these titles is a separate, ordinary call.
- **A tick on the Mayday roll call,** or taking one back, does the same on the incident's other open
  roll calls, but not the other way round.
- **Declaring again** adds that unit, takes back the answers again, and makes the first two calls due
  if they aren't. The clock and its marks stay.
- **Order.** Within a mode, Emergency traffic is first, then Move crew, then the other two mayday
  calls, then the rest.
- **Holding.** Every notice, utility call and courtesy call on the mayday's channel is held, at every
  incident of its mode. Phone calls never are. One that's due is listed under *Held* with its
  lateness, and can't be finished, doesn't chime and isn't in the Board's number. It returns as soon
  as no mayday holds its channel, even if that's because a channel was edited.
- **While it lasts,** the incident can't be ended or joined into another, and a unit in trouble can't
  be released. Another report can be joined into it, which leaves the mayday's clock alone.
- **Clearing.** *Clear mayday*, in the banner, is refused until the Mayday roll call is closed, and
  then takes a confirmation. The mayday's remaining calls go, and a later one starts afresh. Clearing
  practice removes practice maydays. Undo and Redo ask first if they'd remove a live mayday or one of
  its units in trouble.
- **The log** has each declaration with its unit, the mayday's calls, and the clearing with how long
  it lasted. A mayday survives a reload.

These must always hold:

1. Undo, Redo and clearing practice aside, a mayday ends only by being cleared, after its roll call
   has closed on answers given since the latest declaration.
2. While a mayday lasts, the queue has no notice, utility call or courtesy call of its mode on its
   channel.
3. Holding never drops a call or moves its deadline.
4. *Move crew* never names a unit that's in trouble at any incident of its mode.

## Names

- **Steps** are the same if they have the same kind and title, case aside.
- **Units and channels** are written in capitals. A space or a hyphen tells them apart only between
  two numbers, so E-11 is E11, and E1-1 is another unit.
- **In all three,** every kind of space counts as a plain space, every hyphen or dash as a plain
  hyphen, and zero-width characters as nothing. The soft hyphen is one of those.
- **A name takes the spelling that's known when the change is made,** even if it was typed before
  another tab gave it one. So do the practice shift's. A procedure keeps its titles as they were
  entered, and its steps take those of the open incidents when it's used.

Matching has three limits:

- **Look-alike letters** are different, such as a Latin E and a Cyrillic Е.
- **Digits other than 0 to 9** aren't taken for numbers. In full-width digits E1 is another unit, and
  E1-12 and E11-2 are taken for one.
- **Names that were saved earlier** stay as they are, so two spellings that are both there remain
  two. A procedure that has one step in two spellings still prompts both. Until one is removed,
  neither can be edited, and the procedure can't be copied or imported.

## The rules, and what's proved

An *order* is a change that you make to the incidents, such as Done, a tick or a join. A step's
*marks* are its regular times, such as 10:00, 20:00 and 30:00. `stet prove` proves the rules below,
which share three limits:

- **They compare names exactly.** Seeing that E-1 is E1, or that two spellings are one channel or
  step, and giving it one spelling, are only tested. *Names*, above, says where that stops.
- **Undo and Redo aren't orders.** They put back an earlier state, so they can drop a call or a mayday.
- **They cover what the page works out,** and not what it draws, says or saves, or that it never
  crashes or hangs.

### Orders and deadlines

- **An order is refused just when the rules say so, and then changes nothing.** Otherwise it does
  only its own job, leaves other incidents alone, and is timed by its incident's clock.
- **A new incident owes just its procedure's steps,** each at its first time, or at once if that has
  passed. Only a join moves its start, and nothing changes it between live and practice.
- **A roll call can close just when it's due and every unit now assigned has answered.** A unit that
  arrives or comes back has to answer, and one unit's answer never counts for another. The wait for a
  unit goes on until it's heard or released, or practice is cleared. Only a tick on the Mayday roll
  call counts on other roll calls, and just on its incident's open ones.
- **A late call never pushes back the later ones.** The next is due at the step's first mark after
  the call, or after a roll call's first answer. Marks count from the incident's start, or for Mayday
  time from the declaration.
- **An early roll call or safety check never cancels the one at its own time.** It's due again then,
  or at its next mark if it repeats and that's sooner. No order in between puts that time off.
- **No call is dropped** until it's made, its incident is ended, or practice is cleared. A mayday's
  own calls also go when it's cleared. Only *No answer* puts a call off.
- **No answer never finishes a call.** It's due again in 3 minutes, or at its next mark if it repeats
  and that's sooner. It works on just the notices, utility calls and courtesy calls that are due and
  aren't held, so never on a roll call, a safety check, *Move crew* or a mayday's call. It adds one
  try. Done resets the count, a join keeps the higher, and no other order changes it.

### Joins and upgrades

- **A join keeps the earlier start, both crews and the sooner of each deadline.** A step that both
  reports have takes the sooner first time, the shorter interval, and the kept report's wording and
  channel or phone. Any other step is unchanged, except as settled rules 4 and 7 say.
- **A join adds no answer to a roll call.** It keeps each answer to one report just if no open roll
  call of the other was waiting for that unit.
- **A joined crew on another channel gets a *Move crew* call there,** unless a safety check of that
  very title exists already. The call is for just those of that crew who are now assigned, and aren't
  named in a mayday at any incident of its mode. A mayday for *Unknown* leaves nobody out.
- **An upgrade adds just the steps that are lacking,** and leaves the rest exactly as they were. It
  finds just the steps that settled rule 2 warns of.

### The queue

- **Every deadline has one prompt, and no prompt is made up.** Each has the right countdown, channel
  or phone, mode and count of tries. A roll call's prompt lists the units now assigned, and ticks just
  those that have answered.
- **The queue has each due call once, unless it's held.** Live calls go before practice. Within each,
  the order is Emergency traffic, *Move crew*, a mayday's other calls, safety, routine and courtesy.
  A title alone never makes a procedure's step one of the first three.
- **Each action is led by the most overdue call of the highest rank that's left.** Calls are grouped
  only if they share a radio channel and a mode, and grouping never puts one ahead of a call that
  outranks it. A channel's calls are split only for a more urgent call elsewhere.
- **Calls that aren't due are listed soonest first,** with the live ones ahead of practice.

### During a mayday

- **A declaration takes back every answer at its incident,** and leaves Emergency traffic and the
  Mayday roll call due. It adds its unit once, after the others. Declaring again keeps the mayday's
  clock and its marks, and so does a join.
- **A mayday ends only by being cleared with its roll call closed,** or by clearing practice. That
  roll call closes only when every unit then assigned has been ticked on it since the latest
  declaration. A unit in trouble stays assigned until the end.
- **The queue has no notice, utility call or courtesy call on the channel of a mayday of its mode.**
  Just those are held, and can't be finished. Each keeps its deadline, and is listed as held once due.

### The log and the procedures

- **Clearing practice leaves live incidents alone, and the log entries that are marked live.** Adding
  to a full log drops a live entry only if none is practice. A finished call's entry has the right
  mode and lateness. That each order reaches the log, and the mode of other entries, are only tested.
- **No edit or import gives a procedure the same step twice,** and one that's refused changes nothing.

### The page's controls

These are proved of every control, by Stet's experimental model of a page.

- **An order is timed by a reading of the clock taken since the press,** and not by the time that was
  last drawn. The practice shift is left out, since it's back-dated. No test checks this rule.
- **Ending an incident or clearing a mayday takes a yes.** So does releasing a unit, unless the page
  has just found that no roll call is waiting for it. Finding that, and which question is asked, are
  only tested. Clearing practice asks nothing.
- **Only a unit's own × sends the order to release it,** so typing in a card's units field never does.
- **Undo and Redo take a yes if they'd lose a live mayday or one of its units in trouble,** or stop a
  live roll call from waiting for a unit that hasn't been heard. Otherwise they ask nothing, even to
  take back an incident's start, which is only tested.

### Only tested

- All that's drawn, including which calls have a *No answer* button, the Board's number, and the
  counts in the confirmation to end an incident.
- The words of scripts and log entries, including whom *Move crew* names, to which channel, and
  when it tells any unit in trouble to stay.
- That each button and key sends the right order, with the right start for a new incident, and that a
  press on a call that has just moved isn't counted.
- That each order is saved, which state Undo puts back, and that it never erases another tab's work.
- How fast the practice clock runs.
- When the chime rings, as for a call that returns and not for a held one. Nothing checks its sound.
- That editing, exporting and importing procedures do what was asked, and refuse an unknown key.
- Reading what earlier versions saved. There a *Move crew* call is known by its words, and the
  deadline that *Call now* replaced is taken to be the step's first time.

Saved incidents are checked each time that they're read. If one contradicts itself, as by having an
answer from a unit that isn't on its crew, the page says so and starts over, without any of your
incidents, procedures or log.

## Smaller rules

- Roll calls and safety checks are safety, and time notices and utility calls are routine. Among
  equals the most overdue goes first, with its channel's calls. Phone calls are never grouped.
- A step is timed from its incident's start. One that's added after its time is due at once.
- A joined step takes the sooner first time and the shorter interval, counted from the earlier
  start, and keeps the wording and the line of the report that's kept. If the other crew was on
  another channel, *Move crew* sends it to whichever channel the incident is on when that call is
  made. Practice can't be joined to live.
- A step's own time is the deadline that it would have had without *Call now*. After a join, that
  needn't be one of its marks.
- A mayday's calls are among its incident's steps, on its timeline and in its previews. *Call now*
  works on them, and a Mayday roll call that it opens again has to close again before the clearing.
- A unit that's assigned or joined in after the Mayday roll call has closed doesn't open it again. A
  unit in trouble can still be released from another incident that lists it.
- *Call now* on a *Move crew* that's Done names all of its crew who are assigned and not in trouble.
- A call's tries show only in the queue, and not under *Held* or *Coming up*.
- Holding goes by a call's own line, so it covers a step that names the mayday's channel. A held call
  stays under *Coming up* until it's due, chimes when it returns, and is counted by the confirmation
  to end its incident.
- Releasing a unit that hasn't answered an open roll call takes a confirmation.
- When a call comes due and pushes others down, a press on any of them doesn't count for half a
  second, whether it's Done, No answer or a tick, and the page says so. The keys wait as long whenever
  the top call changes.
- If two tabs edit the same step, or the same incident's name and channel, the last to save wins.
- Editing a procedure doesn't change an open incident. Importing replaces those of the same name,
  and spells their channels as this console does. A file that has a key the page doesn't know, at
  any depth, is refused whole, and the first such key is named.
- The log keeps 1,000 entries, and drops practice first. Clearing practice removes its entries, and
  drops its roll calls unanswered.
- Undo goes back 50 changes, until a reload or a change in another tab. It doesn't wind back a clock.

## The code

site/src/rules has the rules, with no state or views: start at procedure.stet, then incident.stet,
queue.stet and desk.stet. What each change has to do is stated in outcomes.stet and orders.stet,
and what an Undo would lose in restoring.stet. Maydays are in mayday.stet, rescue.stet and
holding.stet. Names are matched in names.stet, and take their spellings in spellings.stet.
site/src/dispatch.stet holds the saved state, and site/src/views draws it. Tests are beside the
files that they test.

    stet prove --thorough && stet test --thorough --scripts

The page uses Stet's look, icons, dialogs, toasts, tabs, tooltips, shortcuts, comboboxes, menus,
data table, uploads and undo. It leaves out extra/sortable, since steps are ordered by their times
and the queue by its rules. A procedure's steps are a list and not a data table, since each is a
sentence beside a drawing, and held calls are a list like the rest of the queue. A card draws its own
chips beside an empty MultiSelect, since that widget's keys edit and remove the chips that it's given.

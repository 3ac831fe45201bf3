# Ten Mark

A fire dispatcher's prompt list. It merges the timed notices, roll calls and utility calls of every
open incident into one next action, and adjusts them as incidents grow or combine.

It's a web page with no server, written in Stet, and keeps everything in the browser. Stet's pages
are experimental, and this one has been tried only in Chromium. The procedures that come with it are
made-up examples, and it's no replacement for a center's own dispatch system.

    stet run --watch    # serves the page, and needs Node 22.15 or later
    stet release        # writes the site to site/dist

## Using it

The first visit opens on a paused practice shift, with a roll call under way.

- **Board.** Make the calls under *Next action*, and press Done, or tick off each unit and close the
  roll call. Each incident's card shows its next half hour and its crew, and can upgrade, join, edit
  or end it. *Call now*, in its list of steps, is for when Command asks early.
- **New incident** starts a live or practice incident from a procedure. Practice has its own clock,
  to pause, speed up or skip ahead. Live incidents follow the computer's, even with the page closed.
- **Procedures** is where you enter your center's steps, and export them for another console.
- **Log** lists what was done and how late, and downloads as CSV.

Undo takes back a slip, and `?` lists the keys. Sound is off after each reload until you turn it on.
The page can only prompt while it's open, and a browser may slow a hidden tab's chime by a minute.

## Questions that the brief leaves open

1. **Does a practice safety check outrank a live courtesy call?** Here it doesn't. Live calls all go
   first, so that a drill never delays a real fire, and the ranks apply within each mode.
2. **Should an upgrade tighten a step that the incident already has?** Here it doesn't, since the
   brief says that it only adds. The preview warns if the new procedure repeats a step more often.
3. **What if a call is so late that the next one has come round?** One call stands for both, and the
   one after stays on its mark. A roll call only stands for the marks before its first answer.
4. **What if one report has made a call, and the other hasn't?** After a join it's still owed, since
   it may have been about the wrong address.

## The rules, and what's proved

`stet prove` proves these of the functions in site/src/rules, for every call that returns.

- **A roll call closes just when it's due and every unit now assigned has answered.** A unit that
  arrives or comes back has to answer, and one unit's answer never counts for another. An incident
  can't be ended while a roll call waits for a unit.
- **A late call never pushes back the later ones.** The next deadline is one of the step's own
  marks, counted from the incident's start, and no mark that's still to come is skipped.
- **A join keeps the earlier start, both crews and the sooner of each deadline.** It counts nobody
  as having answered who hadn't, and leaves other incidents alone.
- **An upgrade adds just the steps that are lacking,** and leaves the rest exactly as they were.
- **Safety outranks routine, which outranks courtesy,** and grouping never puts a call ahead of one
  that outranks it. Live calls outrank practice.
- **Every deadline has a prompt, and the queue has each due prompt once.** An action's calls share
  one radio channel and one mode. That a channel's calls are split only for a more urgent one on
  another line is proved of the function that forms each action, and tested of the whole queue.
- **Clearing practice leaves live incidents alone.**

These are only tested: telling which steps, units and channels are the same from their names; which
line and mode a prompt carries, and which clock times it; that a joined step goes on at the shorter
interval; the order among calls of one rank; that each button sends the right order; all that's
drawn, and the log, the keys, Undo, saving and importing. The tests count the chimes, but nothing
checks how they sound.

## Smaller rules

- Roll calls and safety checks are safety, and time notices and utility calls are routine. Among
  equals the most overdue goes first, with its channel's calls. Phone calls are never grouped.
- Steps are the same if they have the same kind and title, case aside. Units and channels are
  written in capitals, and spaces and hyphens don't tell them apart.
- A step is timed from its incident's start. One that's added after its time is due at once.
- A joined step takes the sooner first time and the shorter interval, counted from the earlier
  start, and keeps the wording and the line of the report that's kept. If the other crew was on
  another channel, a safety check is added to tell it to move. Practice can't be joined to live.
- Releasing a unit that hasn't answered an open roll call takes a confirmation.
- Editing a procedure doesn't change an open incident. Importing replaces those of the same name.
- The log keeps 1,000 entries, and drops practice first. Clearing practice removes its entries, and
  drops its roll calls unanswered.
- Undo goes back 50 changes, until a reload or a change in another tab. It doesn't wind back a clock.

## The code

site/src/rules has the rules, with no state or views: start at procedure.stet, then incident.stet,
queue.stet and desk.stet. site/src/dispatch.stet holds the saved state, and site/src/views draws it.
Tests are beside the files that they test.

    stet prove --thorough && stet test --thorough --scripts

The page uses Stet's look, icons, dialogs, toasts, tabs, tooltips, shortcuts, comboboxes, data table,
uploads and undo. It leaves out extra/sortable, since steps are ordered by their times and the queue
by its rules, and widgets/menus, since an incident's four buttons are quicker in plain sight. A
procedure's steps are a list and not a data table, since each is a sentence beside a drawing.

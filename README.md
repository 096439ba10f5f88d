# Lathe Job Approval

This is the job form for a metal shop's shared lathe. A lathe spins a round bar of metal against a cutting tool. One end of the bar is clamped in the *chuck*, by its *jaws*, and a bar that's badly held can bend or fly out. It's easy to cut away, early in a job, the very surface that a later step has to hold the bar by.

So a member writes a plan before using the lathe. The form follows the bar through each planned cut, draws the shape after every step, and checks that something solid is always left to hold it by. A plan with no problems becomes a job card, which the shop's *steward* approves or sends back.

The form is a web page that runs in the browser, with no server. It's written in Stet, whose pages are experimental.

## Running it

    stet run --watch    # serves it at http://127.0.0.1:8080
    stet test           # runs the tests, some of them in Chromium
    stet prove          # proves the claims
    stet release        # writes the site to site/dist

Serve the released site at the top of its host, with index.html as the answer for `/cards`, `/cards/N` and `/limits` too.

## From a plan to an approved card

This example plans a pin that's thinner at one end. Sizes are in millimeters, and Ø means a diameter. Run `stet run --watch`, and open http://127.0.0.1:8080 in a browser that still has the starting limits and no cards. Press Enter after each thing that you type.

1. Press **New plan**, and choose **A blank plan**. It starts with an aluminum bar of Ø25 × 80, whose ends are called A and B.
2. Type `Stepped pin` under **What you're making**, and `Ada` under **Your name**.
3. Open the **Steps** tab. Step 1 already grips end A, 25 mm into the chuck, which leaves 55 mm outside it.
4. Press **Turn**, which adds a step that makes end B thinner. Type `20` as its **Diameter** and `54` as its **Length**. The form lists a problem: "The tool comes to 1 mm from the jaws. It has to stay 3 mm clear."
5. Change the **Length** to `30`, and that problem goes.
6. Open the **Finished part** tab, where you describe the part from end A. Press **Add a section**, and type `50` as its length. Press **Add a section** again, and type `30` as the new one's length and `20` as its diameter. The form says "The plan is clean".
7. Press **Submit to the steward**. Job card 1 opens, and is stamped "Waiting".
8. As the steward, type `Sam` under **Steward's name**, and press **Approve**. The stamp changes to "Approved", and the page says "This job may go on the lathe, exactly as the card has it." The card can now be printed.

For longer plans, look under **New plan**, and press **Play** to watch the cuts. The nozzle there has a mistake on purpose, and the form offers a move that cures it.

Before real use, open **Shop limits**, which has the chuck's sizes and every other figure that the rules go by. They start as guesses for a small lathe, so set your own.

## The rules

A name in quotes, such as "Least contact", is one of the shop's limits or a label on the page.

### Steps

A plan has a starting bar, at most 60 steps, and a finished part of at most 60 sections. The bar may be a tube, and a hole along its axis is called a *bore*. These are the kinds of step.

- **Grip** puts one end into the chuck, by the depth given, and changes no metal. The other end is then the *free end*.
- **Face** shaves metal off an end, which shortens the bar.
- **Turn** cuts the outside down to a diameter, for a length from an end.
- **Groove** cuts the outside down to a diameter, over a stretch that may start anywhere.
- **Drill** makes a hole in an end, along the axis.
- **Thread** cuts a screw thread on the outside, and **Tap** cuts one in a bore.
- **Part off** cuts right through the bar with a blade, and loses the piece that isn't kept.

Each step names end A or end B, and is measured from that end as it stands when its turn comes. A cut takes just the metal in the tool's path. It leaves the grip as it was, except that a free end that's parted off and kept is no longer held. No step adds metal back, and that includes a faulty step, which is still drawn.

To move a step, drag it by its handle, or press Space there and use the arrows. The other steps keep their order. After a change, the check starts again at the first step that differs, or at step 1 if the bar's sizes or the limits changed.

### Holding the bar

A grip has to be safe on the shape that the bar has at that step. After each cut, a bar that's still in the chuck has to be safely held too.

- **The jaws stop on the widest metal between them.** Its diameter has to be in the chuck's range, and they have to touch at least "Least contact" of its length. If it's hollow, the metal around the bore has to be as thick as "Least wall in the jaws".
- **A fin gives no contact,** though the jaws still stop on it. A *fin* is a ridge that's shorter than "Least wall in the jaws". A *ridge* is an unbroken stretch of the gripped outside diameter, whatever its bores, and an outside thread is no part of one. It's measured whole, with any part that's outside the jaws.
- **The jaws may not close on a thread.** A narrower thread between them is allowed, and so is one behind them. For this and for the spindle, a thread has its full diameter.
- **Metal behind the jaws has to fit the spindle,** in width and in length. The *spindle* is the hollow shaft that carries the chuck.
- **Overhang is limited to so many diameters.** *Overhang* is the length of bar that sticks out in front of the jaws. It's also measured from every *neck*, which is a narrower place, by the outside diameter there. A neck between the jaws counts too, unless they have the least contact in front of it, and fins give none there either.
- **The tailstock has its own limit for overhang.** The *tailstock* is a point that supports the free end, and it sits in a *center hole* there. That hole has to be at least as wide as "Smallest center hole", and not tapped, for at least that depth from the free end. "Largest center hole" is only measured at the mouth.

### Cutting

- **The bar has to be held.**
- **A cut has to meet some metal,** since one that doesn't is usually a wrong size or a wrong order.
- **A tool has to keep "Clearance from the jaws".** The only exception is a drill from the free end, with no tailstock. That may pass between the jaws and out of the back of the piece, so a through hole takes one grip. If it goes beyond the back of the jaws, even through air, it may be no wider than the spindle bore.
- **A drill has to be narrower than the outside of the metal** at every place that it passes. The problem gives the narrowest of those.
- **With the tailstock in, nothing may come off the free end.** That rules out facing, drilling, tapping and parting off, and also turning or grooving the end down to its center hole. Thread is allowed.

### Staying in one piece

After every step there has to be metal left, with no gap in it. The wall that joins each stretch of the bar to the next has to be at least "Least joining wall". A fin may be any thickness, and so may a *floor*, which is the bottom of a hole.

### Facing to a length

A Face step gives either how much to "Take off", which is how a new one starts, or the bar's overall length afterward, with "To length".

- **"To length" takes whatever is beyond that length** off its own end. It reads like "to 30 mm long, 0.5 mm off", and the second figure follows the plan. It's checked as any Face is.
- **A bar that's exactly that long already** is "Nothing to cut". One that's shorter is a problem of its own, which gives both lengths. The step then takes nothing, and reads "0 mm off".
- **In a faulty plan whose bar is already cut in two,** the length is measured across the gap. If it ends in the gap, what's left is shorter, just as it is after taking off that amount.
- **Switching between the two converts the figure,** so the cut stays the same. Undo takes it back.
- **A switch is refused, with a notice, if the other figure wouldn't be a size.** That's when "To length" takes nothing off, or "Take off" leaves no bar. Any figure that the form made up would be a different cut.

### Threads

Threads are metric and right-handed. A size reads like "M12 × 1.75", which is a diameter and a *pitch*, the distance from one turn to the next. Thread and Tap change no diameter or bore, since those are measured over the thread's crests.

- **The pitch may be at most a quarter of the diameter.** One that's too coarse threads nothing.
- **Thread** cuts down to the thread's *root*, which is the diameter less 1.25 pitches, rounded down to 0.01 mm. It threads metal of exactly its diameter, and passes over any that's no wider than the root.
- **Tap** threads a bore that's within a quarter of a pitch of the diameter less the pitch, and passes over one that's at least as wide as the tap. It follows every rule for a drill of its diameter.
- **Any other surface is a problem,** and so is one that has a different thread, or a step that threads nothing new.
- **A thread has no strength.** For overhang, necks, walls and a drill's width, an outside thread counts as its root, and a tapped hole as the tap's diameter.
- **A later cut has to take all of a thread's depth or none.** Turning or grooving to the root, or drilling to the tap's diameter, leaves that stretch plain. Facing and parting off shorten a thread.
- **In a faulty plan,** a thread that's partly cut away, or threaded again in another size, stays the thread that it was.

### Run-outs

A threading tool or a tap can't stop dead, so it travels on beyond the thread's length, by the shop's "Thread run-out". That stretch is the *run-out*, and it gets no thread. A pitch that's too coarse has no run-out.

- **A run-out needs room.** There, Thread may meet nothing wider than its diameter, and Tap no solid metal or bore that's too narrow to tap. It may cross a different thread, since it leaves none of its own.
- **It's part of the tool's path,** so it counts for the jaws' clearance and the spindle. A tap has to be narrower than the outside there too, or it could come through the wall and hit the jaws.
- **It counts as cut to full depth for staying in one piece** and for "Least joining wall". That's to the root for Thread, and to the tap's diameter for Tap. It counts at its own step and at every later one, until its stretch is faced or parted off.
- **One that leaves no wall at the very end of the bar fails too,** as "cut in two", since the finished part still counts on that metal.
- **Otherwise it cuts nothing.** It's no part of a shape, a finished section, a grip or an overhang, and it doesn't weaken a neck or the wall in the jaws.
- **The problem says when a run-out is why,** but only blames it for what it adds. A wall that's too thin without it is reported as any other is, unless the run-out cuts right through.

### The finished part

The steps have to leave exactly the finished dimensions, to 0.01 mm, since a plan gives nominal sizes. A section may have an outside thread, a tapped one or both, and they have to match exactly too. A tapped section's bore is the drilled size.

A part of the wrong length may show other mismatches too, which can name a cut that's right, so mend the length first.

### Problems and their causes

Press a problem to see it in the drawing, which is scrolled into view on a small screen. If an earlier step removed a surface too soon, that step is named, and the form may offer a move that cures it.

- **For a grip on fins,** the cut that's named is the one after which the grip fails, which may not be the first or the last to leave a fin.
- **A grip that had enough contact until a Face names that Face.** That's the same grip, tried on the bar as it stood before the Face, and it includes one that's left with nothing between the jaws. If the contact was too short already, the cut that made it so is named.
- **A bar that's too short to face to a length** names any earlier step that made it so.
- **Only the first thin wall is listed.** A step that leaves another is marked as affected by an earlier problem, until the first is mended.

### Typing a size

- **Text that isn't a valid size,** such as 0.755, is listed as a thing to fix. It stops Submit, Download and Play for as long as its field shows it. If you go to another step, tab or screen instead, the old sizes stay, and a notice names every such field.
- **A size that's still being typed** is taken when you leave its field or move a step. If the field goes first, as with the browser's Back, a notice names it. Reloading or closing the page drops it with no notice.

### Job cards

- **Only a clean plan becomes a card.** A plan is *clean* when every step passes, the steps leave the finished part, and it has a cut, a title and a member's name.
- **A card that's waiting can be decided once,** and the decision has to be signed, with any name. Approving also needs a plan that's clean under the present limits, and sending back needs a note.
- **Cards follow the present limits.** One that no longer passes is stamped "Outside the limits", even if it was approved.
- **A plan that was sent back may be submitted again,** even unchanged. It becomes a new card, which shows no sign of the refusal.
- **There are no accounts.** Anyone at the shop's computer can sign as the steward or change the limits.
- **The steward's name is never remembered.** Its field is empty whenever a card is opened, even the same card again. An unfinished note is kept until the page is reloaded.
- **The member's name stays on the form** after Submit and New plan, and "Copy to the form" brings the card's. The next member has to change it.

### What's saved

The plan, the limits and the cards are kept in this browser, so it suits the shop's one computer. To bring a plan from home, use Download and Open.

- **There's one saved plan, which the browser's tabs share.** New plan, Open and "Copy to the form" replace it. Undo only brings it back until the page is reloaded, or another tab changes the plan.
- **The printed card is the backup.** Clearing the browser's data erases the cards, and a power cut can lose the last minute's. If its storage is full, a notice says so, and new cards last only until a reload. Such a card's number may then be used again.
- **"Smallest center hole" is 2 mm and "Thread run-out" is 2 pitches** to start with, and for limits that were saved without them.
- **If the saved limits and cards can't be read,** every screen says so, and nothing can be submitted, decided or changed until the steward replaces them under Shop limits. They're replaced all together, even if just one card is damaged, which can lose every card. The browser then keeps the old text under the key `desk.unread`.
- **Saved text that can be read is trusted.** A card that's edited by hand may say that it was approved, though its plan is still checked.

### What the steward has to judge

- Tapers, speeds, the tools' own shapes and the fit of a thread aren't modeled.
- A thin floor or washer is the member's design, so the form passes a cup with a 0.01 mm bottom.
- Overhang counts only length, so a tube is allowed as much as a solid bar. The form doesn't judge the weight on a neck, or what hangs behind a neck in the spindle, and doesn't check overhang while a blade is partway through.
- The form doesn't judge a drill's depth, how far out a piece is parted off, or the harm of a run-out that crosses another thread.

### Known limits of the page

- If a drawing has no room for every label, threads get theirs first. With more than five to eight threaded stretches, the shortest get none, but the card's list still has every size.
- In a wide, very low window, such as 1000 × 400, the problems can't be reached under the drawing.
- The longest card takes six sheets of A4, and only the first has its stamp.

## What's proved

Each of these is proved for every plan and any limits. The names in parentheses are the files in site/src/rules/ that have its claims.

- **No step adds metal back,** even in a faulty plan. Metal that's gone stays gone, and a thread stays until its whole depth is cut away. (shape, stage, review)
- **A step does what its sizes say.** The bar starts with the sizes given and no thread, and each step leaves the shape and the grip that "Steps" describes. Thread and Tap thread just the plain metal along their length that fits them, and no other step adds a thread. (plan, stage)
- **A grip passes exactly when it's safe,** which is when it keeps the rules under "Holding the bar", and the bar is in one piece, counting the run-outs. (hold, stage)
- **No tool touches the chuck, and no good cut is refused.** A cut passes exactly when it keeps the rules under "Cutting", "Threads" and "Run-outs", and what's left is in one piece, and is safely held if it's still in the chuck. (cutting, threading, stage)
- **Nothing bears on a thread.** After a step that passes, wider plain metal holds the jaws off any thread that's between them, and with the tailstock in, nothing is tapped within the smallest center hole's depth. (safe_hold, stage)
- **The bar stays in one piece,** with the least joining wall, after a step that passes. In a clean plan, that holds with every run-out so far counted at full depth. (walls, stage, wall_proofs)
- **"To length" leaves exactly that length** in a clean plan, and still does if the limits change later. In any plan, it gets the same shape and the same verdict as taking off that amount, and with nothing to take, it's refused. Converting a Face step's figure keeps the cut, and can be done exactly when the figure is less than the bar's length. (facing, facing_proofs, stage)
- **Reordering rechecks from the first step moved,** and keeps the other steps in order. After any change, the results are those of a check from scratch. (plan, review, checked)
- **Only a clean plan becomes a card.** The check finds no problem exactly when the plan is clean. Every clean plan can be submitted, no other can, and the card has that plan. (finish, problems, checked, desk)
- **Only a signed decision approves.** A card can be decided exactly as "Job cards" says, and its status is Approved exactly when it was approved and its plan is clean under the present limits. Submitting and deciding never remove a card, change its plan or alter an earlier decision. (desk)

Two things are proved of the page itself, in site/src/app.stet. Submit and Download always look for an invalid size first, and stop if they find one. The button that replaces unreadable limits and cards always asks first.

The proofs are about nominal sizes and the shop's limits, and not a real lathe, so they leave out all that the steward has to judge. They don't cover saving or what the page shows, and they don't promise that the code never stops with an error.

## What's only tested

- The form passes on the right plan and the shop's present limits. A `tested claim` in draft.stet compares its review with a check from scratch after each event in a test. Two tabs are taken through every pair of a move, a removal, Undo, Redo, Open, a reload and the other tab's changes.
- The browser finds the fields whose text isn't a size, a typed size is always taken or named in a notice, and the plan that Submit sends is the one on the form.
- The form converts a Face step's figure on the bar as it stands at that step, Undo takes it back, and the step reads the right "mm off".
- A step that fails gets the right problem, with the right words, figures and cause. Suggesting a move is only tested too, but each suggestion is checked at run time, before it's offered.
- The steward's name is empty when a card is opened.
- Saved limits and cards that can't be read are left alone, and those that earlier versions saved still open.
- The printed card has the right words, figures and stamps. They're read back in Chromium with the print styles on, and the longest card is checked for anything that's cut off at the width of A4.
- The rest of the page works, which covers the drawings, the gauges, the fields, saving, files, the phone layout and bringing a problem's drawing into view. A test also follows the example above.

Three things have only been tried by hand. They are that the steward's name is gone after a visit to another site and Back, the Print button itself, and how a long card is split over sheets of paper.

## Finding your way in the code

The rules are in site/src/rules/, which has no vars or views. The job form is in site/src/planner/, the cards and the limits are in site/src/steward/, and the drawings are in site/src/drawing/.

To follow one step, start at `perform` in rules/stage.stet. There, motion.stet turns the step's sizes into places on the bar, and work.stet makes the cut. Then cutting.stet, hold.stet and walls.stet find its faults. Afterward, cause.stet traces a fault to an earlier step, and site/src/explain.stet puts it into words.

Five files say what the check is proved against, and are never run. They are safe_hold.stet, good_step.stet, good_thread.stet, sound_walls.stet and harmless_step.stet. They share only the simplest helpers with the check, such as a shape's two ends, so that one slip can't change both. Keep them that way.

Most tests are beside the file that they test. Their shared bars, steps and threads are in rules/samples.tests, and the page's helpers are in helpers.tests.

## Stet's parts

The page uses the look, icons, tabs, menus, dialog, toasts, tooltips, shortcuts, uploads' file button, and extra's sortable, zoomable, undo and data_table. Two were left. extra/data_table isn't used for the finished sections or a card's steps, whose order is their meaning and which have nothing to sort or search. extra/panes isn't used, since the form has a natural width and becomes one column on a phone.

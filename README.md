# Lathe Job Approval

A metal shop's job form. It follows a bar through each planned cut, draws the shape after every step, and checks that something solid is always left to hold it by. It runs in the browser, with no server. It's written in Stet, whose pages are experimental.

    stet run --watch    # serves it at http://127.0.0.1:8080
    stet test           # runs the tests, some of them in Chromium
    stet prove          # proves the claims
    stet release        # writes the site to site/dist

Serve the site at the top of its host, with index.html as the answer for `/cards`, `/cards/N` and `/limits` too.

## Using it

1. **Plan a job.** Describe the starting bar, the steps and the finished part, in millimeters. A step grips, faces, turns, grooves, drills, threads, taps or parts off. It names end A or end B, and is measured from that end as it stands when its turn comes, though a Face may give the overall length that it leaves instead. Press Play to watch the cuts.
2. **Fix what it finds.** Press a problem to see it in the drawing, which is scrolled into view on a small screen. If an earlier step removed a surface too soon, that step is named, and the form may offer a move that cures it. Drag a step by its handle, or press Space there and use the arrows.
3. **Submit it.** A clean plan becomes a job card, which the steward approves or sends back, and which can be printed. Each field whose text isn't a valid size, such as 0.755, is listed as a thing to fix and stops Submit, Download and Play, for as long as it shows that text. If you go to another step, tab or screen instead, the old sizes stay, and a notice names every such field. A size that's still being typed is taken when you leave its field or move a step. If the field goes first, as with the browser's Back, a notice names it. Reloading or closing the page drops it with no notice.
4. **Shop limits** has the chuck's sizes, the overhang ratios and the rest. They start as guesses for a small lathe, so set your own.

The plan, the limits and the cards are kept in this browser, so it suits the shop's one computer. To bring a plan from home, use Download and Open.

If the saved limits and cards can't be read, every screen says so, and nothing can be submitted, decided or changed until the steward replaces them under Shop limits. They're replaced all together, even if just one card is damaged. The browser then keeps the old text under the key `desk.unread`.

## Facing to a length

A Face step gives either how much to "Take off", which is how a new one starts, or the bar's overall length afterward, with "To length".

- **"To length" takes whatever is beyond that length** off its own end, on the bar as it stands at that step. It reads like "to 30 mm long, 0.5 mm off", and the second figure follows the plan.
- **It's checked as any Face is,** with the same shape and the same verdict as taking off that amount. A bar that's exactly that long already is "Nothing to cut".
- **Switching between the two converts the figure,** so the cut stays the same. Undo takes it back.

The ticket left these open:

- **A bar that's already shorter is a problem of its own,** which gives both lengths, and names any earlier step that made it too short. The step takes nothing, and reads "0 mm off".
- **A switch is refused, with a notice, if the other figure wouldn't be a size.** That's when "To length" takes nothing off, or "Take off" leaves no bar. Any figure that the form made up would be a different cut.
- **In a faulty plan whose bar is already cut in two,** the length is measured across the gap. If it ends in the gap, what's left is shorter, just as it is after taking off that amount.

## Threads

Threads are metric and right-handed, and the steward judges their fit. A size reads like "M12 × 1.75", which is a diameter and a pitch. The pitch may be at most a quarter of the diameter.

- **Thread** cuts the outside, down to a root that's the diameter less 1.25 pitches, rounded down to 0.01 mm. It threads metal of exactly its diameter, and passes over any that's no wider than the root. The tailstock may be in.
- **Tap** threads a bore that's within a quarter of a pitch of the diameter less the pitch, and passes over one that's at least as wide as the tap. It follows every rule for a drill of its diameter.
- **Any other surface is a problem,** and so is one that has a different thread, or a step that threads nothing new.
- **Both tools run out** beyond their length, by the shop's "Thread run-out", and leave no thread there. That's 2 pitches to start with, and for limits that were saved without it. There, Thread may meet nothing wider than its diameter, and Tap no solid metal or bore that's too narrow to tap. The run-out counts for the jaws' clearance and the spindle.
- **A run-out counts as cut to full depth** for staying in one piece and for "Least joining wall". That's to the root for Thread, and to the tap's diameter for Tap. It counts at its own step and at every later one, and the problem says that the run-out is why. Otherwise it cuts nothing, so it's no part of a shape, a finished section, a grip or an overhang.
- **The jaws may not close on a thread,** though a narrower one, or one behind them, is allowed. For that and for the spindle, a thread has its full diameter. A center hole may not be tapped within the depth of "Smallest center hole".
- **A thread has no strength.** For overhang, necks, walls and a drill's width, an outside thread counts as its root, and a tapped hole as the tap's diameter. An outside thread is no part of a ridge.
- **A later cut takes all of a thread's depth or none.** Turning or grooving to the root, or drilling to the tap's diameter, leaves that stretch plain. Facing and parting off shorten a thread.
- **A finished section** may have an outside thread, a tapped one or both, and they have to match exactly. Its bore is the drilled size.

The ticket left these open:

- **A tap has to be narrower than the outside in its run-out too,** as a drill does at every place that it passes. Otherwise it could come through the wall there and hit the jaws.
- **A run-out that leaves no wall at the very end of the bar fails too,** as "cut in two", since the finished part still counts on that metal. It stops counting once its stretch is faced or parted off.
- **A run-out is only blamed for what it adds.** A wall that's too thin without it is reported as any other is, unless the run-out cuts right through.
- **If a drawing has no room for every label,** threads get theirs first. With more than five to eight threaded stretches, the shortest get none, but the card's list still has every size.
- **A run-out may cross a different thread,** since it leaves none of its own. The steward judges that.
- **A faulty step is still drawn, and puts no metal back.** A thread that's partly cut away, or threaded again in another size, stays the thread that it was. A pitch that's too coarse threads nothing, and has no run-out.

## Choices that the brief left open

- **A drill from the free end may pass between the jaws,** and out of the back of the piece, so a through hole takes one grip. "Clearance from the jaws" doesn't apply to it, but the grip still has to pass on the shape that it leaves. If it goes beyond the back of the jaws, even through air, it may be no wider than the spindle bore. A drill from the gripped end, a drill with the tailstock in, and every other tool have to keep the clearance.
- **A drill has to be narrower than the outside of the metal** at every place that it passes. The problem gives the narrowest of those.
- **A fin gives no contact,** either for the grip or in front of a neck, though the jaws still stop on it. A fin is a ridge that's shorter than "Least wall in the jaws". A ridge is an unbroken stretch of the gripped outside diameter, whatever its bores, and is measured whole, with any part that's outside the jaws. The cut that's named is the one after which the grip fails, which may not be the first or the last to leave a fin.
- **A grip that had enough contact until a Face names that Face.** That's the same grip, tried on the bar as it stood before the Face, and it includes one that's left with nothing between the jaws. If the contact was too short already, the cut that made it so is named.
- **Overhang is measured from every neck** as well as from the jaws, by the outside diameter there. A neck between the jaws counts too, unless they have the shop's least contact in front of it. Only length counts, so the steward judges the weight on a neck.
- **Only the first thin wall is listed.** A step that leaves another is marked as affected by an earlier problem, until the first is mended.
- **A thin floor or washer is the member's design.** The steward judges it, as well as a drill's depth, a tube's stiffness and how far out a piece is parted off. So the form passes a cup with a 0.01 mm bottom, and allows a tube as much overhang as a solid bar.
- **A center hole is at least as wide as "Smallest center hole" for at least that depth,** measured in from the free end. That's 2 mm to start with, and for limits that were saved without it. "Largest center hole" is only measured at the mouth.
- **With the tailstock in, nothing may come off the free end.** That rules out facing, drilling and parting off, and also turning or grooving the end down to its center hole.
- **The finished dimensions have to match exactly,** to 0.01 mm, since a plan gives nominal sizes. A part of the wrong length may show other mismatches too, which can name a cut that's right, so mend the length first.
- **A cut that meets no metal is a problem,** since it's usually a wrong size or a wrong order.
- **Cards follow the present limits.** One that no longer passes is stamped "Outside the limits", even if it was approved.
- **A plan that was sent back may be submitted again,** even unchanged. It becomes a new card, which shows no sign of the refusal.
- **There's one saved plan, which the browser's tabs share.** New plan, Open and "Copy to the form" replace it. Undo only brings it back until the page is reloaded, or another tab changes the plan.
- **The member's name stays on the form** after Submit and New plan, and "Copy to the form" brings the card's. The next member has to change it.
- **The printed card is the backup.** Clearing the browser's data erases the cards, and a power cut can lose the last minute's. If its storage is full, a notice says so, and new cards last only until a reload. Such a card's number may then be used again.
- **There are no accounts.** Anyone at the shop's computer can sign as the steward or change the limits.
- **The steward's name is never remembered.** Its field is empty whenever a card is opened, even the same card again. An unfinished note is kept until the page is reloaded.
- A plan has at most 60 steps and 60 sections. Tapers, speeds and the tools' own shapes aren't modeled, and the steward has to judge them.

## The rules, and what's proved

Each rule below is proved for every plan and any limits. The names in parentheses are the files that have its claims.

**No step adds metal back.** Metal that's gone stays gone, and a thread stays until its whole depth is cut away. That holds even in a faulty plan. (shape, stage, review)

**A step does what its sizes say.** (plan, stage, good_step)

- The bar starts with the sizes given, and no thread.
- A cut takes just the metal in the tool's path, measured from the end as it then stands. Parting off also loses the piece that isn't kept.
- Thread and Tap change no diameter or bore. They thread just the plain metal along their length that fits them, and no other step adds a thread.
- A cut leaves the grip as it was, except that a free end that's parted off and kept is no longer held.

**"To length" leaves that length.** (facing, stage)

- In a clean plan, it leaves the bar exactly as long as it says, and still does if the limits change later.
- In any plan, it gets the same shape and the same verdict as taking off that amount. With nothing to take, it's refused.
- Converting a Face step's figure keeps the cut. It can be done exactly when the figure is less than the bar's length.

**Each grip is checked on the shape at that step, by the shop's limits.** (hold, safe_hold, stage)

- A grip puts its end in by the depth given, and changes no metal.
- It passes exactly when the bar is in one piece, counting the run-outs, and safely held. A safe hold bears on no thread, and meets the limits for the chuck's range, the contact, the wall in the jaws, the spindle, the overhang and the tailstock's center hole. Fins give no contact, and threads give no strength.
- After a cut that passes, a bar that's still in the chuck is still safely held.

**Nothing bears on a thread.** After a step that passes, wider plain metal holds the jaws off any thread that's between them. If the tailstock is in, nothing is tapped within the smallest center hole's depth. (safe_hold, stage)

**The bar stays in one piece.** After a step that passes, there's metal left, it has no gap, and the wall that joins each stretch to the next is at least the limit. In a clean plan, that holds with every run-out so far counted at full depth. A floor or a fin may be any thickness. (walls, stage, review)

**No tool touches the chuck, and no good cut is refused.** A cut passes exactly when all of these are true. (stage, good_step)

- The bar is held, and the tailstock isn't in the way.
- The tool keeps the shop's clearance from the jaws. A drill or a tap from the free end, with no tailstock, needs none, but has to fit the spindle bore if it goes behind them.
- It takes some metal, and never just part of a thread's depth. Thread and Tap instead have to thread something new, and keep the rules under Threads for the pitch, the surface and the run-out.
- A drill or a tap is narrower than the outside of the bar, or the root of its thread, at every place that it passes.
- What's left is in one piece with the least joining wall, counting the run-outs, and is safely held if it's still in the chuck.

**Reordering rechecks from the first step moved.** A move keeps the other steps in order. The check starts again at the first step that differs, or at step 1 if the bar's sizes or the limits changed. After any change, its results are those of a check from scratch. (plan, review, checked)

**Only a clean plan becomes a card.** (finish, problems, checked, desk, app)

- A plan is clean when every step passes, the steps leave exactly the finished part, threads included, and it has a cut, a title and a member's name.
- The check finds no problem exactly when the plan is clean. Every clean plan can be submitted, no other can, and the card has that plan.
- Submit and Download always look for an invalid size first, and stop if they find one.

**Only a signed decision approves.** (desk)

- A card can be decided exactly when it's waiting and the decision is signed, with any name. Approving also needs a plan that's clean under the present limits, and sending back needs a note.
- Submitting and deciding never remove a card, change its plan or alter an earlier decision.
- A card's status is Approved exactly when it was approved and its plan is clean under the present limits.

**Where the proofs stop.**

- **They're about nominal sizes and the shop's limits, and not a real lathe.** A run-out only counts for the joining wall, so it may cross a different thread, and doesn't weaken a neck or the wall in the jaws. Overhang counts only the length in front of the jaws or a neck, and not its weight, or what hangs behind a neck in the spindle. It isn't checked while a blade is partway through.
- **They don't cover saving.** Cards can be lost if storage is full. While the saved cards can't be read, nothing can be submitted or decided, and replacing them can lose them all. Saved text that can be read is trusted, so a card that's edited by hand may say that it was approved, though its plan is still checked.
- **They don't cover what the page shows,** or promise that the code never stops with an error.

The rules are in site/src/rules/, which has no vars or views. There, safe_hold.stet, good_step.stet and good_thread.stet say what a safe grip, a good step and a good thread are. They share only the simplest helpers with the check, such as a shape's two ends, so that one slip can't change both. Keep them that way.

**Only tested:**

- That the form passes on the right plan and the shop's present limits. A `tested claim` in draft.stet compares its review with a check from scratch after each event in a test. Two tabs are taken through every pair of a move, a removal, Undo, Redo, Open, a reload and the other tab's changes.
- That the browser finds the fields whose text isn't a size, that a typed size is always taken or named in a notice, and that the plan which Submit sends is the one on the form.
- That the form converts a Face step's figure on the bar as it stands at that step, that Undo takes it back, and the "mm off" that a step reads.
- That the steward's name is empty when a card is opened.
- That saved limits and cards which can't be read are left alone. It's proved that the button which replaces them asks first.
- Which problem is named when a step fails, its wording and its figures, the step that removed a surface too early, and suggesting a move. A suggestion is checked at run time, before it's offered.
- The printed card. Its words, figures and stamps are read back in Chromium with the print styles on, and the longest card is checked for anything that's cut off at the width of A4.
- The rest of the page: the drawings, the fields, saving, files, the phone layout and bringing a problem's drawing into view.

**Tried only by hand:** that the steward's name is gone after a visit to another site and Back, the Print button itself, and how a long card is split over sheets of paper. The longest takes six sheets of A4, and only the first has its stamp.

## Stet's parts

It uses the look, icons, tabs, menus, dialog, toasts, tooltips, shortcuts, uploads' file button, and extra's sortable, zoomable, undo and data_table. Two were left. extra/data_table isn't used for the finished sections or a card's steps, whose order is their meaning and which have nothing to sort or search. extra/panes isn't used, since the form has a natural width and becomes one column on a phone.

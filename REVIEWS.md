# Reviews

## 2027-01-09, of 7a095a4

Two bugs, both in what the form tells the member. No plan was called clean against the rules in README.md.

**Tried,** on the built site in Chromium:

- 1,500 random plans, with 12,186 steps of every kind, under varied limits. Every step's verdict, and whether the plan was clean, agreed with a separate model that worked in 0.25 mm slices.
- Odd numbers and names, double clicks, dragging, Undo and Play. Files that were empty, cut short or opened twice. Two tabs, Back, full storage, unreadable cards, printing, and windows from 320 to 1920 px wide.
- Faulty plans of 60 steps, and 3,000 cards. Nothing took as long as a second.

The cases below use the starting limits, and solid bars.

### Bugs

**1. Of two invalid sizes, one is dropped without a word.**

- *Input:* Open "A bushing that's parted off", give a name, and select step 3. Enter `19.055` as its Diameter and `25,4` as its Length. Then select step 4.
- *Right answer:* The member is told that both keep their old sizes. README.md says of text that isn't a valid size that "the old size stays, and a notice says so".
- *What it did:* The list of things to fix, and then the only notice, named just "Diameter". The Length went back to 24 and was never mentioned. The form said "The plan is clean", and Submit made a card that reads "for 24 mm". It's the same on leaving the Starting bar tab with `31,75` and `76,2` in its fields, so a member who writes decimal commas will meet it.

**2. When facing takes away the grip, an innocent step is blamed.**

- *Input:* Ø30 × 70. (1) Grip A 25, (2) turn B to Ø20 for 24, (3) part off keeping 34 of B, (4) grip B 20, (5) take 8.5 off A, (6) grip A 10, and (7) drill B Ø6 × 5. The finished part is Ø30 × 1.5, Ø20 × 19, and Ø20 × 5 with bore 6.
- *Right answer:* Step 6 fails, and step 5 is named, since it thins the 10 mm flange to a fin. README.md says that "the cut that's named is the one after which the grip fails". Without step 5 that grip passes, and with steps 4 and 5 moved to the end the plan is clean.
- *What it did:* "Step 2 (Turn to Ø20) takes away metal that this step needs." Moving step 2 to any later place doesn't cure it. Step 2 is also named if step 5 takes off only 4, which leaves 6 mm of contact and no fin. Yet if step 5 turns those 4 mm down to Ø10 instead, step 5 is named.

### For the owner to decide

Each of these was seen, and none breaks a rule in README.md. The likeliest to hurt are first.

1. **Should a run-out count against the wall?** It's taken to cut nothing, though the tool is still at full depth there. Ø20 × 60: grip B 25, drill A Ø10 × 49, grip A 25, turn B to Ø12 for 20, and thread B M12 × 1.75 for 10. That's clean, though the tool runs on at Ø9.81 over the Ø10 bore for 2.5 mm, and so would cut through the wall. A tap's run-out may leave 0.01 mm. Ø30 × 50: grip A 25, drill B Ø14 × 20, groove B to Ø16.02 at 11 for 3, and tap B M16 × 2 for 10.
2. **Should a run-out cross a different thread?** Ø20 × 20: grip A 10, drill B Ø8.6 × 20, tap B M10 × 1.5 for 10, grip B 10, and tap A M10 × 1.25 for 10. That's clean, though the second tap goes 2.5 mm into the first thread.
3. **Should a neck be judged by what it carries?** Only the length in front of it counts. Ø80 × 50: grip A 20, and groove B to Ø9 at 22 for 5. That's clean, with 22 mm of Ø80 on the Ø9 neck. So is 308 mm of Ø30 that hangs inside the spindle from a Ø4 neck. Ø30 × 320: grip B 295, groove A to Ø4 at 10 for 2, and grip B 335.
4. **Should work be this easy to lose?** "Copy to the form" in a second tab replaces the first tab's plan, and turns off its Undo, with no notice there. The next edit in the first tab ends the second's Undo too, and then the plan is gone without any reload. Also, a valid size that's typed but not yet entered is dropped in silence by the browser's Back.
5. **Should one unreadable card cost the shop all of them?** With one step of an unknown kind in one card, "Replace what can't be read" left no cards and the starting limits. It does ask first, and keeps the old text under `desk.unread`.
6. **Should a card's number be used twice?** With storage full, card 2 was a bolt, and after a reload the next job was card 2 as well. Two printed cards could then share a number.

These were tried too, and the owner has already left them as they are. The form passes a cup with a 0.01 mm floor, a Ø1 hole that's 300 mm deep, and parting off at the tip of the longest overhang. A member can approve their own card, and can loosen the limits until a card that's "Outside the limits" says "Approved" again.

## 2027-01-09, second review, of 05f0ed4

Two more bugs, both on phones or tablets. The program hasn't changed since the review above, so its findings still stand.

**Tried,** on the built site in Chromium, with touch emulated and no real phone:

- Dragging by finger and by mouse while a size is half entered, Undo during a drag, and Ctrl+Z inside a field. Short windows, from 390 to 844 px high.
- 3,046 random plans with sizes from 0.01 to 2000 mm, mostly faulty, with every step drawn. None gave an error or a broken figure, and each of the 52 suggested moves made every step pass. A 60-step plan with 57 grooves was checked in 0.3 s.
- Invalid limits, and numbers in German, French and Arabic browsers. Files in other encodings, or with control characters or huge ids. Odd addresses, searching the cards, going offline, and Back to a page that another tab had changed.

The cases below use the starting limits, and solid bars.

### Bugs

**1. Dragging a step by finger throws away the size that was just typed in another, without a word.**

- *Input:* On a touch screen (390 × 844 or 1180 × 820), open "A bushing that's parted off", and give a name. Tap step 1, and type `40` as "Into the chuck". Without pressing Enter, drag step 4 above step 3 by its handle. Then Submit.
- *Right answer:* Step 1 grips 40 mm. A size is taken when its field is left by a tap, or by a drag with a mouse. Text that isn't a size gets a notice, as README.md says: "the old size stays, and a notice says so".
- *What it did:* The step moved, and step 1 went back to 32 with no notice. The form said "The plan is clean", and the card reads "32 mm into the chuck". Typing `19.055` as step 3's Diameter before that move also gave no notice, and a card with Ø20. With a mouse, it gives the notice.

**2. On a small phone, pressing a step's problem shows nothing.**

- *Input:* Open the page for the first time at 390 × 664, as on a phone with its browser's bars showing. Scroll down to "2 things to fix", and tap "Step 5, Surface removed too early".
- *Right answer:* The drawing of step 5 comes into view. README.md says "Press a problem to see it in the drawing".
- *What it did:* The page didn't move, so the press seems to do nothing. The drawing ended 888 px above the top of the screen, and step 5's fields were off the screen too. It's the same at 360 × 640, 375 × 667, 844 × 390 and 900 × 700. At 390 px wide, the drawing is in view from a height of 704.

### For the owner to decide

Each of these was seen, and none breaks a rule in README.md. The likeliest to hurt are first.

1. **Should a plan that was sent back come in again as new?** Send the bolt's card back with the note "Not trained to thread". Press "Copy to the form", change nothing, and Submit. The new card is "Waiting", with no sign of the refusal or its note, and another steward can approve it. An approval can't be withdrawn afterward.
2. **Should the next member inherit the last one's name?** On the shop's one computer, New plan keeps the name after Ann has submitted, so the next job is clean and becomes Ann's card unless someone notices. "Copy to the form" keeps the card's member too.
3. **Should a wrong length blame a cut that's right?** Ø20 × 62: grip A 25, take 1 off B, grip B 25, face A to 59, and turn A to Ø12 for 20. The finished part is Ø12 × 20 and Ø20 × 40. The form rightly says that it's too short, but adds "Step 5 (Turn to Ø12) takes too much", and doesn't name step 4. Changing only step 4, to 60, makes the plan clean.
4. **Should a second thin wall be listed?** Ø30 × 60: grip A 25, drill B Ø10 × 25, and groove B to Ø11 for 2, at 2 and then at 12. Each groove leaves 0.5 mm by itself. Only the first is listed, and the second is marked as "affected by an earlier problem".

# Reviews

## 2027-01-09, of 7a095a4

Two bugs, both in what the form tells the member. No plan was called clean against the rules in README.md.

**Tried,** on the built site in Chromium:

- 1,500 random plans, with 12,186 steps of every kind, under varied limits. Every step's verdict, and whether the plan was clean, agreed with a separate model that worked in 0.25 mm slices.
- Odd numbers and names, double clicks, dragging, Undo and Play. Files that were empty, cut short or opened twice. Two tabs, Back, full storage, unreadable cards, printing, and windows from 320 to 1920 px wide.
- Faulty plans of 60 steps, and 3,000 cards. Nothing took as long as a second.

The cases below use the starting limits, and solid bars.

### Bugs

**1. Of two invalid sizes, one is dropped without a word.**

- *Input:* Open "A bushing that's parted off", give a name, and select step 3. Enter `19.055` as its Diameter and `25,4` as its Length. Then select step 4.
- *Right answer:* The member is told that both keep their old sizes. README.md says of text that isn't a valid size that "the old size stays, and a notice says so".
- *What it did:* The list of things to fix, and then the only notice, named just "Diameter". The Length went back to 24 and was never mentioned. The form said "The plan is clean", and Submit made a card that reads "for 24 mm". It's the same on leaving the Starting bar tab with `31,75` and `76,2` in its fields, so a member who writes decimal commas will meet it.

**2. When facing takes away the grip, an innocent step is blamed.**

- *Input:* Ø30 × 70. (1) Grip A 25, (2) turn B to Ø20 for 24, (3) part off keeping 34 of B, (4) grip B 20, (5) take 8.5 off A, (6) grip A 10, and (7) drill B Ø6 × 5. The finished part is Ø30 × 1.5, Ø20 × 19, and Ø20 × 5 with bore 6.
- *Right answer:* Step 6 fails, and step 5 is named, since it thins the 10 mm flange to a fin. README.md says that "the cut that's named is the one after which the grip fails". Without step 5 that grip passes, and with steps 4 and 5 moved to the end the plan is clean.
- *What it did:* "Step 2 (Turn to Ø20) takes away metal that this step needs." Moving step 2 to any later place doesn't cure it. Step 2 is also named if step 5 takes off only 4, which leaves 6 mm of contact and no fin. Yet if step 5 turns those 4 mm down to Ø10 instead, step 5 is named.

### For the owner to decide

Each of these was seen, and none breaks a rule in README.md. The likeliest to hurt are first.

1. **Should a run-out count against the wall?** It's taken to cut nothing, though the tool is still at full depth there. Ø20 × 60: grip B 25, drill A Ø10 × 49, grip A 25, turn B to Ø12 for 20, and thread B M12 × 1.75 for 10. That's clean, though the tool runs on at Ø9.81 over the Ø10 bore for 2.5 mm, and so would cut through the wall. A tap's run-out may leave 0.01 mm. Ø30 × 50: grip A 25, drill B Ø14 × 20, groove B to Ø16.02 at 11 for 3, and tap B M16 × 2 for 10.
2. **Should a run-out cross a different thread?** Ø20 × 20: grip A 10, drill B Ø8.6 × 20, tap B M10 × 1.5 for 10, grip B 10, and tap A M10 × 1.25 for 10. That's clean, though the second tap goes 2.5 mm into the first thread.
3. **Should a neck be judged by what it carries?** Only the length in front of it counts. Ø80 × 50: grip A 20, and groove B to Ø9 at 22 for 5. That's clean, with 22 mm of Ø80 on the Ø9 neck. So is 308 mm of Ø30 that hangs inside the spindle from a Ø4 neck. Ø30 × 320: grip B 295, groove A to Ø4 at 10 for 2, and grip B 335.
4. **Should work be this easy to lose?** "Copy to the form" in a second tab replaces the first tab's plan, and turns off its Undo, with no notice there. The next edit in the first tab ends the second's Undo too, and then the plan is gone without any reload. Also, a valid size that's typed but not yet entered is dropped in silence by the browser's Back.
5. **Should one unreadable card cost the shop all of them?** With one step of an unknown kind in one card, "Replace what can't be read" left no cards and the starting limits. It does ask first, and keeps the old text under `desk.unread`.
6. **Should a card's number be used twice?** With storage full, card 2 was a bolt, and after a reload the next job was card 2 as well. Two printed cards could then share a number.

These were tried too, and the owner has already left them as they are. The form passes a cup with a 0.01 mm floor, a Ø1 hole that's 300 mm deep, and parting off at the tip of the longest overhang. A member can approve their own card, and can loosen the limits until a card that's "Outside the limits" says "Approved" again.

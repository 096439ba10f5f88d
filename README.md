# Lathe Job Approval

A metal shop's job form. It follows a bar through each planned cut, draws the shape after every step, and checks that something solid is always left to hold it by. It runs in the browser, with no server. It's written in Stet, whose pages are experimental.

    stet run --watch    # serves it at http://127.0.0.1:8080
    stet test           # runs the tests, some of them in Chromium
    stet prove          # proves the claims
    stet release        # writes the site to site/dist

Serve the site at the top of its host, with index.html as the answer for `/cards`, `/cards/N` and `/limits` too.

## Using it

1. **Plan a job.** Describe the starting bar, the steps and the finished part, in millimeters. A step grips, faces, turns, grooves, drills or parts off. It names end A or end B, and is measured from that end as it stands when its turn comes. Press Play to watch the cuts.
2. **Fix what it finds.** Press a problem to see it in the drawing. If an earlier step removed a surface too soon, that step is named, and the form may offer a move that cures it. Drag a step by its handle, or press Space there and use the arrows.
3. **Submit it.** A clean plan becomes a job card, which the steward approves or sends back, and which can be printed.
4. **Shop limits** has the chuck's sizes, the overhang ratios and the rest. They start as guesses for a small lathe, so set your own.

The plan, the limits and the cards are kept in this browser, so it suits the shop's one computer. To bring a plan from home, use Download and Open. There are no accounts: anyone at that computer can sign as the steward or change the limits.

## Choices that the brief left open

- **A drill counts as a cut inside the jaws,** although it wouldn't hit them. So a through hole is drilled from both ends, or drilled and then parted off. A shop may find this stricter than it needs.
- **Overhang is measured from every neck** as well as from the jaws, by the outside diameter there. A neck between the jaws counts too, unless they touch metal in front of it. A tube is allowed as much as a solid bar.
- **The finished dimensions have to match exactly,** to 0.01 mm, since a plan gives nominal sizes.
- **A cut that meets no metal is a problem,** since it's usually a wrong size or a wrong order.
- **Cards follow the present limits.** One that no longer passes is stamped "Outside the limits", even if it was approved.
- A plan has at most 60 steps and 60 sections. Tapers, threads, speeds and the tools' own shapes aren't modeled, and the steward has to judge them.

## The rules, and what's proved

The rules are in site/src/rules/, which has no vars or views. Each proof covers every input for which the code returns, and so says nothing about a panic.

| Rule | What's proved | Where |
|-|-|-|
| No step adds metal back | A cut takes all the metal in its path, takes no other and adds none. Metal that's gone after one step is gone after every later one, even in a faulty plan. | shape, stage, review |
| Each grip is checked on the shape at that step, by the shop's limits | A grip passes exactly when the shape that it finds meets the limits. After any step that passes, a bar that's still in the chuck meets them too. It then has metal between the jaws that's wide and thick enough, and sticks out by no more than the shop's ratio. | hold, stage |
| No cuts inside the jaws | If a cut passes, the bar was held, and the tool's path kept the shop's clearance. Unless the piece was parted off, the metal in the chuck is unchanged. | stage |
| The bar stays in one piece | After a step that passes, the shape has no gap and no wall thinner than the limit. | walls, stage |
| Reordering rechecks from the first step moved | The check starts again at the first step that differs, or at step 1 if the bar's sizes or the limits changed. Its results always equal those of a check from scratch. | review |
| Only a clean plan becomes a card | Submitting succeeds exactly when no problems are listed. Then every step passes, and the last shape has the finished length, diameters and bores. Approving needs the same under the present limits. A decision is made only on a waiting card, and changes nothing else. | finish, problems, desk |

**Only tested:**

- Turning a step's sizes into the tool's path, and a grip's depth into the jaws' place. The cuts are compared with a grid of cells on generated plans.
- Measuring how much the jaws touch, what's in the spindle, the distance to a neck and whether there's a center hole. The claims use the same helpers as the code for these.
- That a good cut is accepted, and the checks for a cut in the air and a tailstock in the way.
- Naming the step that removed a surface too early, the wording and figures of each problem, and suggesting a move. A suggestion is checked before it's offered.
- Everything on the page: the drawings, the fields, Undo, saving, two tabs at once, files and the phone layout. Printing isn't tested.

## Stet's parts

It uses the look, icons, tabs, menus, dialog, toasts, tooltips, shortcuts, uploads' file button, and extra's sortable, zoomable, undo and data_table. Two were left. extra/data_table isn't used for the finished sections or a card's steps, whose order is their meaning and which have nothing to sort or search. extra/panes isn't used, since the form has a natural width and becomes one column on a phone.

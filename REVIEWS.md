# Reviews

## 2027-01-09, at 44c2879

Played the built page in Chromium by mouse, keys and emulated touch, and looked at its layout in twelve window sizes from 320 pixels wide. That covered filling the sacks in the basket and on a peg, Start again and Undo, keys after a button is disabled, a second finger, and 130 random steps, after each of which the table added up. Ran the scene's rules by themselves for 40 sessions of random play, 60 of piling things on and under the donkey, 60 of a trip and a filling, and with the river in flood and drawn down. Nothing panicked or fell through the basket, and no proved rule failed. No real touch screen was tried, and the sound wasn't heard.

Places are in the scene's own measure, 1,680 by 780.

### Bugs

**1. A sack that's hung back on the tree's right-hand peg often jams in the air.**

- **Input.** Open the page. Drag the right-hand sack by its middle (1622, 232) down to (1622, 400), back up until the pointer is on its peg (1622, 168), and let go.
- **Right answer.** It hangs under the peg by a corner, in its own shape, as it did at first. README.md says “Let go at a peg to hang it up”, and the ticket's case 3 has a child do just this.
- **What it did.** It stuck sideways between the peg and the picture's edge, bent, with a corner folded in. It was the same a minute later. It takes its shape again once it's dragged away.
- **Let go 10 pixels higher,** it stays perched on top of the peg. An empty one stood up on end there, and was still on end above the peg after Fill the sacks. In 2 of 6 other tries with an empty sack at that peg, it was knotted after a filling.
- **How often.** Of 56 evenly spaced places to let go, up to 45 pixels to either side of the peg and from 30 above it to 40 below, a full sack ended with its middle above the peg in 23, and an empty one in 16.
- **Sponges do it too,** there and at the peg over the red pool. Drag the top one of the stack to (80, 260), and it sticks out level from that peg to the picture's left edge. That was 9 of 56 places, against none at the yellow pool's peg.
- **Without a browser.** From `opening.world()`, `helpers.carry` body 9 to (1622, 420) and then to (1622, 158), `hand.let_go`, and run for 60 seconds. Its middle is at y = 142, above the peg. Hanging, it's at 234.

### For the owner to decide

README.md allows each of these, but a child could be misled or let down by them.

1. **Should “when I went in” be the weight that he walked in with?** Put both sacks on the floor of his empty basket, lay the blue sponge on them, and send him. His blanket says 5.6 kg all the way into the river, and he comes back saying “It was 4.7 kg when I went in!” He quotes the load that he knelt with, and from about 5 kg his basket is in the water before that. At 11.1 kg he said 9.6. With two sacks alone he says 3.8 in place of 4.2, once 30 kg of the pools' water is in the river.
2. **May a filling spill his load, or press water out of it?** The ticket says that a sack lifts what lies on it without tossing it off, and that filling moves no water. Two empty sacks and a sponge were dropped at random into a basket that held one more sponge, taken to the river, left for a minute and filled. A sponge fell off in 5 of 24 such heaps, and in 2 a sponge that stayed lost about 45 g of water. With no filling, neither happened. When the sacks were put in by hand side by side, with up to two sponges on them, it was 2 spills in 36.
3. **May a star for salt follow the button, with nothing else done?** The ticket says that filling earns none. Bring both sacks home empty, lay the blue sponge on them, and press Fill the sacks. Salt a sponge is earned within a second and a half, as the sacks melt into it.

## 2027-01-09, second review, at d9dd91c

The code is as it was for the first review, so that one's bug and questions still stand. This one looked at dragging on a phone, short windows, a press that waits before it drags, and the stars that aren't for salt. It also tried the score's link and Back, dark mode, Tab, capital letters, an Undo left to run out, and a processor six times slower, all on the built page in Chromium.

The scene's rules were run by themselves for ten idle minutes, ten trips in a row, 100 straight drags, 144 tries at filling a pool or the bowl with up to five things and pulling each out, and 100 sessions of random play. Nothing panicked, and those sessions left nothing knotted, tangled, trembling or under the ground. Touch was only emulated, and the sound wasn't heard. README.md's account of what's proved wasn't checked again.

Places are in the scene's own measure, 1,680 by 780, unless they're said to be on the screen.

### Bugs

**1. On a phone, a sponge that's dragged into the mixing bowl lands somewhere else.**

- **Input.** Open the page at 390 by 760, with touch. Put a finger on the blue sponge, at (45, 376) on the screen. Slide it straight down into the bowl, at (45, 524), over a second, and lift it half a second later.
- **Right answer.** The sponge is in the bowl. It hung right over the bowl, both were in view, and the finger never moved sideways. Three of the stars need the bowl.
- **What it did.** The view slid away to the left as soon as the drag began, and the sponge went with it into the red pool. Quicker drags put it in the yellow pool or the blue. It missed the bowl in all 12 tries, at widths of 360, 390, 412 and 430. At 768 it went in.
- **It's the same from the other side.** With the view at its left end, the bowl is at the right of the screen. Carry a sponge from the yellow pool to just over it, at (344, 460) on the screen, as Make green asks, and let go. It went past the bowl and fell on the grass in 3 of 3 tries.
- **A finger that slips does it too.** The first hint says to hold still on a wet sponge. Slip 6 pixels down on the blue one, and two seconds later it's off its peg and over the red pool.
- A test shows that a sponge that's taken to the screen's edge is meant to travel on. Here the child was aiming at something that she could see.

**2. In an upright window up to 512 pixels high, the hint can't be read, and Squeeze and Wring are off the screen.**

- **Input.** Open the page at 360 by 512, as on a small phone with its browser's bars showing, or half of a split screen.
- **Right answer.** The whole hint shows, with the buttons under the picture, as they do at 360 by 513. README.md says that the things to try lead a child, and the hint is what does that.
- **What it did.** The hint was a column 57 pixels wide and 141 high. Its top was above the page, where no scrolling reaches, and its foot was behind the picture. All that showed was “Squeeze, or hold”. Only the top 5 pixels of Squeeze and Wring were on the screen, and the page was wider than the window.
- **Other sizes.** The hint and the buttons were cut off in the same way at 320 by 454, 375 by 500, 390 by 512 and 412 by 400. At 320 wide, the page was 363 wide.

**3. A sponge that's held still on the walking donkey, and then dragged, is carried far from the pointer.**

- **Input.** Open the page, and press To the river! At once, press on the top sponge in his basket, at (1100, 300), and hold still for two seconds to squeeze it. Without letting go, drag up to (1100, 150).
- **Right answer.** The sponge comes to the pointer, as in any other drag. README.md says “Drag a sponge or a sack to carry it”.
- **What it did.** It hung in the air at about (1290, 285), two sponges' lengths from the pointer, and was still there two seconds later.
- **How far.** The gap is about 60 pixels after a hold of half a second, 120 after one second and 240 after two. On his way home it's to the other side, and above the pointer.

### For the owner to decide

1. **Should Mop up need any mopping?** Its hint says to wipe up a spill with a dry sponge. Lay the blue sponge on the grass under the donkey, at (1085, 540), hold still on it for a second and a half, and let go. That's just what the first hint asks, and it earns Mop up as well, when the sponge sucks its own water back. No dry sponge is touched, and the hint for Mop up then never comes up at the top of the page.
2. **Should a straight drag get a sponge out of the basket?** Open the page, and drag the lower right sponge in his basket straight to any of the three pools or the bowl, or the lower left one straight to the river. It jams against its neighbor and stays in the basket, with the pointer far away. That happened in all 10 such drags, though 89 of the other 90 arrived. Meanwhile his blanket can say 0.3 kg, with all three sponges still aboard. Lifting the sponge first works.

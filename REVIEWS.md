# Reviews

## 2027-01-09, at 44c2879

Played the built page in Chromium by mouse, keys and emulated touch, and looked at its layout in twelve window sizes from 320 pixels wide. That covered filling the sacks in the basket and on a peg, Start again and Undo, keys after a button is disabled, a second finger, and 130 random steps, after each of which the table added up. Ran the scene's rules by themselves for 40 sessions of random play, 60 of piling things on and under the donkey, 60 of a trip and a filling, and with the river in flood and drawn down. Nothing panicked or fell through the basket, and no proved rule failed. No real touch screen was tried, and the sound wasn't heard.

Places are in the scene's own measure, 1,680 by 780.

### Bugs

**1. A sack that's hung back on the tree's right-hand peg often jams in the air.**

- **Input.** Open the page. Drag the right-hand sack by its middle (1622, 232) down to (1622, 400), back up until the pointer is on its peg (1622, 168), and let go.
- **Right answer.** It hangs under the peg by a corner, in its own shape, as it did at first. README.md says “Let go at a peg to hang it up”, and the ticket's case 3 has a child do just this.
- **What it did.** It stuck sideways between the peg and the picture's edge, bent, with a corner folded in. It was the same a minute later. It takes its shape again once it's dragged away.
- **Let go 10 pixels higher,** it stays perched on top of the peg. An empty one stood up on end there, and was still on end above the peg after Fill the sacks. In 2 of 6 other tries with an empty sack at that peg, it was knotted after a filling.
- **How often.** Of 56 evenly spaced places to let go, up to 45 pixels to either side of the peg and from 30 above it to 40 below, a full sack ended with its middle above the peg in 23, and an empty one in 16.
- **Sponges do it too,** there and at the peg over the red pool. Drag the top one of the stack to (80, 260), and it sticks out level from that peg to the picture's left edge. That was 9 of 56 places, against none at the yellow pool's peg.
- **Without a browser.** From `opening.world()`, `helpers.carry` body 9 to (1622, 420) and then to (1622, 158), `hand.let_go`, and run for 60 seconds. Its middle is at y = 142, above the peg. Hanging, it's at 234.

### For the owner to decide

README.md allows each of these, but a child could be misled or let down by them.

1. **Should “when I went in” be the weight that he walked in with?** Put both sacks on the floor of his empty basket, lay the blue sponge on them, and send him. His blanket says 5.6 kg all the way into the river, and he comes back saying “It was 4.7 kg when I went in!” He quotes the load that he knelt with, and from about 5 kg his basket is in the water before that. At 11.1 kg he said 9.6. With two sacks alone he says 3.8 in place of 4.2, once 30 kg of the pools' water is in the river.
2. **May a filling spill his load, or press water out of it?** The ticket says that a sack lifts what lies on it without tossing it off, and that filling moves no water. Two empty sacks and a sponge were dropped at random into a basket that held one more sponge, taken to the river, left for a minute and filled. A sponge fell off in 5 of 24 such heaps, and in 2 a sponge that stayed lost about 45 g of water. With no filling, neither happened. When the sacks were put in by hand side by side, with up to two sponges on them, it was 2 spills in 36.
3. **May a star for salt follow the button, with nothing else done?** The ticket says that filling earns none. Bring both sacks home empty, lay the blue sponge on them, and press Fill the sacks. Salt a sponge is earned within a second and a half, as the sacks melt into it.

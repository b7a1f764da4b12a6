# Hold On to Mother

A silent film that you can meddle with. Twelve mother shrews lead 48 pups in chains across a wedding dance floor, and any pup that you shake loose grabs the nearest thing resembling a tail. Its mother stops, counts, and comes to tow it back.

- **Click a link,** and it sneezes apart.
- **Drag from a link,** and the loose pup follows your feather. Let go beside a shoelace, a balloon, the cat, the wrong family or the chain's own end.
- **From the keyboard,** the arrows choose a pup, S makes it sneeze and P pauses. You can set up sneezes while it's paused.
- **Program** lists eleven scenes to arrange, and says where everyone is. **Piano** turns on the music, and **Flicker** steadies the picture. On an upright phone, drag the scenery to look around.

It's a web page written in Stet, whose pages are experimental. It has been tried only in Chromium, and it saves nothing.

    stet run --watch    # serves it, with Node 22.15 or later
    stet test           # the page's tests need Chromium
    stet prove

## The rules

**No pup is lost, and each holds one thing at a time.**
- Proved: every pup is in exactly one place in exactly one chain, and no two hold the same thing. A sneeze or a grab changes that pup's grip and nobody else's, so its followers come along.
- Only tested: everyone stays inside the frame, and a pup is drawn where its chain says.

**No pup is hurt.** Shrews edge away from shoes, and a shoe waits in the air above any that haven't.
- Proved: a shoe that's given the shrews' positions ends up raised if any of them is under its sole.
- Only tested: every shoe is given every shrew's position, after each step.

**The title cards tell the truth.**
- Proved: the facts on the card that's up are true of the chains at that moment. Those are how many pups a mother has behind her and how many are hers, where a pup is in which chain, or that everyone is home. A true card is never refused.
- Only tested: putting those facts into words, and which card comes when.

**Each reunion earns a close-up.**
- Proved: whenever pups get back to their mother, one close-up is queued, with just those pups and the chain that they came from. A sneeze, a grab or a rescue that brings nobody home queues none.
- Only tested: the queue is played in order, and its captions.

**Left alone, every family sorts itself out.**
- Proved: each rescue leaves fewer strays, no grab takes a pup from its mother, and with no strays every pup is in its own mother's chain.
- Only tested: the mothers really get there. It took under two minutes after every generated session of sneezes and drags, after all 48 links sneezed at once, and with one chain of all 48.

**A loose pup grabs the nearest tail.** This is only tested. It passes over a tail that's high in the air, and over the chain that it has just left, unless you lead it back. A chain needs three pups to reach its own end.

The page's tests read its words and a few of its pixels. The rest of the drawing was checked by eye, and nobody has listened to the piano.

## The code

It's all in site/src.

| | |
|-|-|
| rules/ | Who holds what, and what a card may say. It knows nothing of positions. |
| stage/ | Where everyone is, how they move, and the comic timing. It knows nothing of the page. |
| picture/ | The camera, and all the drawing. |
| sound/ | The piano and its score. |
| The top files | The page's state, its input and its views. |

The page uses Stet's look, icons, dialog, shortcuts, data_table and gestures. It leaves out extra/zoomable, since on a phone the cards have to stay put while the floor pans, and tooltips, since every button has a label.

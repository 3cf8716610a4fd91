# A map of src/
Start with rules.stet and rectangle.stet, which say what goes into a skin and what comes out. Then read plain/mesher.stet, which makes one in the simplest way, and then world.stet and world/edits.stet. You only need bits/ if you're changing how fast a skin is made.

| Where | What's there |
|-|-|
| space.stet, chunks.stet, rectangle.stet, rules.stet, world.stet | The public types, which ../skins.stet exports. |
| volume.stet | A box of cells, which is how a chunk is stored and how cells are given to a mesher. |
| world/ | The rest of `World`: its edits, the upkeep of its palettes, and its skins. |
| plain/ | The plain mesher, which handles one face at a time. |
| bits/ | The fast mesher, which handles 32 faces at a time as the bits of a word. |
| coarse/ | Coarse skins and speck limits, with the two public failures for a bad step or limit. |
| specs/ | What a skin is, and other terms that the claims use. |

Whatever is in a folder named specs or lemmas is only for proofs. The specs say what's right, and the lemmas say why the code beside them is.

## Which way a skin goes
`World.skin` is in world/skinning.stet, and `Rules.skin` is in rules.stet. The first row that fits is the one that's taken, and all three give the same rectangles.

| When | It goes to | Which asks the rules about |
|-|-|-|
| A world's chunk has a palette | `palette_skin`, in bits/palette_skin.stet | Each kind of cell |
| The region is tiny, with under 64 cells | `plain_skin_of`, in plain/mesher.stet | Each face |
| Otherwise | `scan`, in bits/scan.stet | Each cell, or each run of equal ones |

A chunk has a palette unless it's tiny, or has had a NaN or over 32 kinds of cell in and around it since it was put in. The background counts as one kind. Without a palette, a noisy chunk is first trimmed to its visible part, and `skin_of` in bits/scan.stet then chooses between the last two rows.

A coarse skin at step 1 is the ordinary one. At any other step, `coarse_skin_of` in coarse/coarse.stet makes one cell of each lump and each patch, passes those to `skin_of`, and stretches the rectangles. cuts.stet says where the lumps are, specks.stet which of them lose their specks, and walls.stet which specks stay on a wall.

## Inside bits/
| Job | Files |
|-|-|
| Say where each cell's bit is | layout, mask, mask_paint, mask_search |
| Keep and read a palette | palette, codes, census |
| Find exposed faces from a palette | palette_skin, exposer |
| Find exposed faces from cells | scan, scan_faces, scan_trim |
| Shade and merge them, either way | mesher, occupied, shading, joins, greedy, greedy_columns |

## Where the rules are stated
../proved.stet states the package's rules in terms of its public calls, with a file in ../proved/ for each. Their terms are defined here:

| Term | File |
|-|-|
| A skin, and a visible cell | specs/meaning.stet |
| A coarse skin | coarse/specs/coarse.stet |
| Which specks are left out | coarse/specs/specks.stet |
| Which specks stay on a wall | coarse/specs/walls.stet |
| Solid and empty lumps, for the rule that there are no cracks | specs/cracks.stet |
| A stale chunk | world/edits.stet |
| What the fast mesher's bits should be | specs/scene.stet |
| Rules that stand for any user's | specs/tables.stet |

## Before you change it
- The specs, the plain mesher and the models in ../tests repeat what other code does, on purpose. Don't merge one with the code that it checks.
- A program that has claims of its own proves ours again for its types, without our saved proofs. `stet prove --prune` doesn't know that, so run the scripts in ../slow after pruning a step, or after changing an edit or a lemma.

# skins
Turns a three-dimensional grid of your own blocks into a few large rectangles. It hides buried faces, shades corners, and names the chunks to rebuild after an edit.

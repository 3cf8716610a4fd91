// Corner shading, which is also called ambient occlusion.

// How dark a corner is, from 0 in the open to 3 in a nook.
pub type Shade = u8 where it <= 3

// The shades of a face's corners, counterclockwise from its lowest corner, as seen from outside.
pub type Shading = [Shade; 4]

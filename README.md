# Two Players, One Melody

A full-screen terminal program for dividing a fast melody into two interlocking parts.

// Floats aren't exact, so a result can be slightly off even if every step is right. The code calls
// that noise, and keeps the word "rounding" for decimal places.

// A difference that's under this share of a cap's width or a seam's length is put down to noise.
pub const share = 1e-9

// What the picture shows of the courtyard, in the rules' units. The back wall runs from 0 to 1200,
// and there's a margin round it for the sweethearts' houses and the sky.

pub const left = -60
pub const top = -20
pub const width = 1320
pub const height = 740

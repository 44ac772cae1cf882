// A line of text, and the tone that it's shown in.

pub type Tone = heading | plain | good | warning

pub data Line { text: Text, tone: Tone = :plain }

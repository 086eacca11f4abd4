// A reel in D, written for this page. Capitals are the octave from middle C, and small letters are
// the one above. Each group of four notes is a beat, and each line lasts for one figure.
const melody: List<Text> = [
  "DFAF dFAF GBdB AFED DFAF dfed BGEG FDDD",
  "DFAF dFAF GBdB AFAd fgfe dBAF GEAc dAdd",
  "fdad fdAd gdbd afed fdad fdAd Bcde fdee",
  "fdad fdAd gbag fedB AFAd BGBd ecAc dAFD",
]

const bass = "DDGDDDAD"

pub const beats_a_figure = 8

// Returns the pitches of one beat's notes, in hertz.
pub fn notes_at(beat: Int) -> List<F64> {
  line = melody[beat / beats_a_figure % melody.size]
  line.split(' ').list()[beat % beats_a_figure].bytes.map(pitch)
}

pub fn bass_at(beat: Int) -> F64 { pitch(bass[beat % beats_a_figure]) / 4.0 }

// A letter's position here is its semitone. The key sharpens F and C.
const keyboard = ".CD.E.FG.A.B.cd.e.fg.a.b"

fn pitch(letter: u8) -> F64 {
  semitone = keyboard.find(letter) else panic("the tune has a letter that isn't a note")
  440.0 * (2.0).pow(F64(semitone - 9) / 12.0)
}

expect pitch('A') == 440.0 and pitch('a') == 880.0 and pitch('F').round() == 370.0
expect notes_at(each(0..48)).size == 4

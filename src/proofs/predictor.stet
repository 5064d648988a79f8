// Why the encoder's and the decoder's predictors agree after each record.

part of predictor

// If the two sides start in the same state, then after any access the decoder has that access, and
// they're in the same state again. Nothing calls this. It's here for its claim.
pub fn stays_in_step(start: Predictor, access: Access) -> Bool {
  claim result

  var encoder = copy start, decoder = copy start
  decoder.decode(encoder.encode(access)) == access and decoder == encoder
}

// A lemma for the claim that the cores find every use of standing words between them.
part of standing

proof fn chunks_join(standing: Standing, by_chunk: [[Run]], words: [u32]) {
  require every chunk, runs in by_chunk {
    standing.are_uses(runs, words, chunk * chunk_size, min((chunk + 1) * chunk_size, words.size))
  }

  claim standing.are_uses(
    by_chunk.flat_map(runs => runs),
    words,
    0,
    min(by_chunk.size * chunk_size, words.size),
  )

  if by_chunk.size > 0 { chunks_join(standing, by_chunk[..by_chunk.size - 1], words) }
}

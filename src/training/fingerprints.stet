// Finds the held-back logs that a tree has already seen, as copies among its training logs.
pub module

// The SHA-256 digest of a log's bytes.
pub type Digest = [u8; 32]

pub data Fingerprint { name: Text, digest: Digest }

pub data CopiedLog { name: Text, original: Text }

// Names the first training log that has this log's bytes.
spec fn as_copy(log: Fingerprint, training: [Fingerprint]) -> CopiedLog? {
  original = try training.first_where(other => other.digest == log.digest)
  CopiedLog { name: log.name, original: original.name }
}

pub fn copies_among(held_back: [Fingerprint], training: [Fingerprint]) -> List<CopiedLog> {
  claim result == held_back.filter_map(log => as_copy(log, training))

  var originals = Map<Digest, Text>()
  for at, log in training {
    invariant every digest: Digest {
      originals.get(digest) == training[..at].first_where(other => other.digest == digest)?.name
    }

    if not originals.has(log.digest) { originals[log.digest] = log.name }
  }

  held_back.filter_map(log => CopiedLog { name: log.name, original: try originals.get(log.digest) })
}

// The command's tests run the real main on a simulated machine. They're in tests/, by subject.
// tests/fixtures.tests says which files to start a new one from.
import server/scenarios

pub fn with_files(files: [(Str, Str)], scene: fn()) {
  scenarios.run(
    main,
    autostart: false,
    files: files.map(((name, text)) => (name, text.bytes)),
    scene,
  )
}

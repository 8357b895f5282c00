// Runs the real main on a simulated network and clock, for the tests in scenes/.
import server/scenarios

const settings: List<Text> = ["--listen", "127.0.0.1:8090"]

pub data FixedSeed { seed: Size }

pub FixedSeed is Random {
  fn below(self, n: Int) -> Int { @seed % max(n, 1) }
  forward bytes
}

pub fn with_server(scene: fn()) { scenarios.run(main, settings: settings, scene) }

// Each seed gives another deal, and other moves by the computer players.
pub fn with_seeded_server(seed: u32, scene: fn()) {
  scenarios.run(() => with Random = FixedSeed { seed } { main() }, settings: settings, scene)
}

// The L key, which switches between short dots and long ones.
import crc
import random
import system { FakeDisk }
import ./game { Game }
import ./screen { steering_keys }

with Fs, Disk = FakeDisk.new()

// The checksums are of the files that the game saved before it had long dots.
test "if L is never pressed, a round or a try saves the file that it always did" {
  set_time_limit(120s)
  for seed in 1..=8 {
    var game = if seed <= 4 { Game.new(u32(seed)) } else { Game.series(u32(seed)) }
    var rng = random.new(seed)
    game.press(" ")
    while game.app.phase is :playing {
      if rng.chance(0.05) { game.press(steering_keys[rng.below(steering_keys.size)]) }
      game.app.tick()
    }

    game.press("\r")
  }

  expect Fs.files.map((_, bytes) => crc.crc32(0, bytes)) == [
    2576578316, 288879895, 2204176880, 670722008, 1278065749, 3577421055, 1244839885, 3328404679,
  ]
}

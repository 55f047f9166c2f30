// Runs the whole of README.md's load, which needs four cores and nothing else running:
//
//     stet build && PROGRAM=tmp/main PORT=9000 stet run slow/load.stet
import ../test/crowd

fn main() {
  for (rooms, addresses) in [(400, 500), (50, 150), (400, 1)] {
    crowd.play(rooms, addresses, seconds: 20)
  }
}

// test/releases.stet on a finer grid. It takes minutes as a script, so run it by `stet build`.

import ../test/releases

fn main() {
  releases.check_each_precision([-135, -90, -45, 0, 60, 90, 120, 180], faint_count: 30)
}

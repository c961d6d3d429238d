// The camp that's being played, and how its tent is covered.
import ./rules/camp { Camp }
import ./rules/layout { Layout }

pub var camp = Camp.calving
pub live kit = @camp.kit()
pub var layout: Layout = Camp.calving.kit().start

pub fn go_to(next: Camp) {
  @camp = next
  @layout = @kit.start
}

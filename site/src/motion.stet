// The two things that move: a slab as it's lifted, and the pavement as it melts away after a win.
import ./grid { Slab }

pub var rising_slab: Slab? = none

// Each of these runs from 0 to 1.
pub var risen = 0.0
pub var unveiled = 0.0

pub action raise(slab: Slab) {
  restart if running

  @rising_slab = slab
  @risen = 0.0
  started = await Window.next_frame()
  while @risen < 1.0 {
    @risen = progress(await Window.next_frame() - started, 450.0)
  }

  @rising_slab = none
}

pub action unveil() {
  restart if running

  started = await Window.next_frame()
  while @unveiled < 1.0 {
    @unveiled = progress(await Window.next_frame() - started, 2200.0)
  }
}

pub fn veil() {
  unveil.stop()
  @unveiled = 0.0
}

fn progress(elapsed_ms: F64, total_ms: F64) -> F64 {
  if Window.matches_media("(prefers-reduced-motion: reduce)") { return 1.0 }
  min(1.0, elapsed_ms / total_ms)
}

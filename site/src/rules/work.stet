// The workpiece between two steps, and what a step makes of it.
import ./hold { Hold }
import ./measure { End }
import ./motion { Motion }
import ./shape { Cut, Shape }

// It isn't held before the first grip, or once it's parted off. `run_outs` are those of every
// thread so far, which count for the joining wall but change no shape.
pub data Work { shape: Shape, hold: Hold? = none, run_outs: List<Cut> = [] }

// `end` is the one that the step names.
pub fn outcome(before: Work, end: End, motion: Motion) -> Work {
  Work { shape, hold, run_outs } = before
  match motion {
    :grip(new_hold) => Work { shape, hold: new_hold, run_outs }
    :cut(pass) => match pass.effect {
      :clears_path => Work { shape: shape.without(pass.path), hold, run_outs }
      // From here on only the piece that's kept is followed, and it may have left the chuck.
      :parts_off(lost) => Work {
        shape: shape.without(lost),
        hold: if hold?.end == end { hold } else { none },
        run_outs,
      }
      :threads(threading, run_out) => Work {
        shape: shape.threaded(threading),
        hold,
        run_outs: if threading.size.is_too_coarse() { run_outs } else { run_outs + [run_out] },
      }
    }
  }
}

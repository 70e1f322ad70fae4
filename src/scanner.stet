// Samples every input in a task of its own, and filters out flicker.
import tasks
import ./levels { Level }
import ./rig { Rig }

const scan_period = 2ms
const window_size = 16  // A window is a u16, with a bit for each of an input's latest samples.
const tolerated_glitches = 4
const windows_per_reading = 4

pub data Interrupted {}

fn filter(window: u16) -> Level {
  // An input counts as on, or as off, just when 12 of its 16 samples say so.
  claim (result == :on) == (window.count_ones() >= 12)
  claim (result == :off) == (16 - window.count_ones() >= 12)

  samples_on = window.count_ones()
  if samples_on <= tolerated_glitches { return :off }
  if samples_on >= window_size - tolerated_glitches { :on } else { :flickering }
}

const scanned = tasks.Notify.new()

pub shared port Scans = History { record, count, levels }

pub type History { windows: List<u16>, scans: Int = 0 }

fn History.record(edit self, sample: [Bool]) {
  for input, is_on in sample {
    @windows[input] = (@windows[input] <<% 1) | (if is_on { 1 } else { 0 })
  }

  @scans += 1
  scanned.wake_all()
}

fn History.count(self) -> Int { @scans }
fn History.levels(self) -> List<Level> { @windows.map(filter) }

pub fn History.new(input_count: Size) -> History {
  History { windows: List.filled(input_count, u16(0)) }
}

// Runs until it's canceled.
pub fn keep_scanning() {
  while tasks.sleep(scan_period) is :woke { Scans.record(Rig.sample()) }
}

// Reads every input, using only samples that are taken from now on. A relay that moves during one
// window spoils it, so an input is only called flickering if it's steady in none of several.
pub fn read(is_worth_waiting_for: fn(Size) -> Bool) -> List<Level> {
  var levels = read_window()
  for _ in 1..windows_per_reading {
    var unsteady = List<Size>()
    for input, level in levels {
      if level == :flickering and is_worth_waiting_for(input) { unsteady.push(input) }
    }

    if unsteady.is_empty() { break }
    latest = read_window()
    for input in unsteady { levels[input] = latest[input] }
  }

  levels
}

fn read_window() -> List<Level> {
  full_at = Scans.count() + window_size
  if not scanned.wait_until(() => Scans.count() >= full_at) { fail Interrupted {} }
  Scans.levels()
}

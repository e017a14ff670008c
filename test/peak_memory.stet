// Lets a script check how much memory its whole process has taken.
import io

// Panics if the process has ever had more than this. Where the system doesn't say, the script is
// marked as skipped.
pub fn insist_on(most_mib: Int) {
  peak = peak_kib() else {
    skip_file = Env.get("SKIP_FILE") else panic("this system doesn't report its peak memory")
    io.save("{skip_file}", "this system doesn't report its peak memory")
    return
  }

  Console.print("the program took at most {peak >> 10} MiB")
  if peak > most_mib * 1024 { panic("the program took more than {most_mib} MiB") }
}

// Only Linux says so in this way.
fn peak_kib() -> Int? {
  status = io.read_text("/proc/self/status") catch io.Error { reason: :missing, .. } { return none }
  line = try status.lines().first_where(line => line.starts_with("VmHWM:"))
  (try line.words().get(1)).to_int()
}

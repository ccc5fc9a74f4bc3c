// One machine's time on one job.
import ../share/period { Period }
import ../share/rates { Rates }

// `rates` is a copy of the machine's, so that a later change to those leaves the price alone.
pub data Stay { machine_id: Text, job_id: Text, period: Period, rates: Rates }

pub fn Stay.clashes_with(self, other: Stay) -> Bool {
  @machine_id == other.machine_id and @period.overlaps(other.period)
}

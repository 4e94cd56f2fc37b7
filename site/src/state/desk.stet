// The job that's on the desk, and the player's drawing for it.
import ../rules/jobs { Job }

pub var job = Job.rocket
pub live blank_deck = @job.blank_deck()

pub fn open(chosen: Job) { @job = chosen }

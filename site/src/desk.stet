// The job that's on the estimator's desk.
import ./rules/job { Job }
import ./rules/plan { choose }

const sample = Job { color_pages: [1, 4, 11, 28, 29] }

pub var current = sample

// This is none if the book is too thick for every binding.
pub live planned = choose(@current)

pub fn change(take next: Job) { @current = next }

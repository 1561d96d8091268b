// A file of corrections, which may have grown since it was downloaded.
pub const max_file_bytes = 2_000_000

pub const too_large = "That file is over 2 MB. Split it, and bring back one part at a time."

// The code of a confirmation that's refused since its preview no longer holds.
pub const out_of_date = "preview_out_of_date"

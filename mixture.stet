// Interleaves shuffled datasets in chosen proportions, and divides the stream among workers.

pub module

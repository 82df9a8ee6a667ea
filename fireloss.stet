// Estimates the largest loss that one fire could cause at a site.

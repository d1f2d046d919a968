stet 55

// This file keeps the folder's programs out of the package. release.sh gives each its own project.

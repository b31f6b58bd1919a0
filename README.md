# Grant Report Deadline Calendar

An HTTP service that works out when a research office's grant reports are due.

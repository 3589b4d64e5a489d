# Alarm flood summaries

An HTTP service on Postgres that tracks a process plant's alarms, and latches the first-out alarm of each flood.

# Daily Puzzle Streaks

An HTTP service that derives solving streaks and puzzle difficulty from offline play on several
devices.

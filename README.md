# Track Defect Restrictions

An HTTP service on Postgres that tracks rail defects and overlapping speed restrictions, and works out the governing limit for every stretch of track.

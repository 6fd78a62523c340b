// Limits that several routes share.
import server/http

// A year's summary or the largest study's reductions take seconds. That work is all inside
// `database.read`, which shares the core.
pub const long_read = http.Options { time_limit: 60s, cpu: 30s }

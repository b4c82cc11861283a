// What a region's forecast says.
import json { Json }
import ./plan { Reason }

// `expires_at` is the expiration that this rebuild meets.
pub data Rebuild is Json { server: Text, expires_at: Moment, start_by: Moment, finish_by: Moment }

pub data Overdue is Json { server: Text, expires_at: Moment, reason: Reason }

pub data Forecast { rebuilds: List<Rebuild>, overdue: List<Overdue> }

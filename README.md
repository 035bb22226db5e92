# Complete Your Bundle

A plugin seller's HTTP service, on Postgres. It credits earlier purchases toward bundles, and tracks promised plugins that haven't been released yet.

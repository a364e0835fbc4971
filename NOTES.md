# Notes

## Open questions about the spec
- **Is every exit a crash?** Only a parent learns why its child ended, so the observer can't tell.
  For now, any process that ends and is replaced counts, unless that falls in a maintenance period.

## Rules that must always hold
1. A process belongs to exactly one line of succession, even if its process ID is used again.
2. Two workers that were seen alive together are never counted as a crash and a restart.
3. A restart within a declared maintenance period raises no finding.
4. No count is higher than what was observed, and no role gets uptime that it wasn't known to have.
5. A role is only said to begin a wave if it was seen to go first.
6. Watching does nothing to the watched: no process is signaled, traced or started.

# gradsum

Gradient coding for Stet programs: workers' assignments overlap, so that an exact total can be
decoded before the slowest of them reply.

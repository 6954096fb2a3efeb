li { align-items: center; gap: .75rem }

/* The lead goes by a newcomer's email address, so it's never cut short. */
small { white-space: normal; overflow-wrap: anywhere }

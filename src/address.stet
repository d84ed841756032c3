// Email addresses, as people type them and as accounts are listed under them.

# fieldfetch

Recovers a field logger's data files through its text console alone.

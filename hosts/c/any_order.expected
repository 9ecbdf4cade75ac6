Mon 09:00-17:00   480
    break         -30
next Mon 00:00-08:00   480

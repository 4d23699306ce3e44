# lidwatch

Supervises a job on a Linux laptop that often sleeps.

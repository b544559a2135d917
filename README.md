# Drive Qualification Test Matrix

An HTTP service that decides what must be retested after a storage drive changes.

# Fair Shrinking Job Service

An HTTP service that shrinks teams' failing integer vectors on shared workers. See SPEC.md.

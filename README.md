# First Weeks at Work

An HTTP service for onboarding new hires, which SPEC.md describes.

# Referral Search Call Guide

An HTTP service for an executive search firm. SPEC.md says what it's for.

# One Street Through a Heat Wave

A library for C++ that steps sunlight and stored heat around a street's cross section.

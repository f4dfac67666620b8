// Steps sunlight and stored heat around a street's cross section, for a caller in C++.

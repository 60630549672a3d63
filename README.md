# tiles
A Stet package that grows structures from a seed, as square tiles stick wherever their matching glues bond strongly enough.

# oldmodel

Works out the layout of an unlabeled climate model file, and rewrites it as NetCDF.

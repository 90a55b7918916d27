# The Python side needs only the standard library and the project's own modules.
# files: python/annotations.py python/class_body.py python/hierarchy.py python/layout.py python/lowering.py python/methods.py python/names.py python/rehearsal.py python/scopes.py python/stand_ins.py python/surroundings.py python/temporaries.py python/walks.py

"""The parts of src/tokenizer.py. requirements.txt lists this folder, so that it's built in."""
